// The figures that stay on the screen during a crossing.
import ./game
import ./wording

pub view Tally() {
  live setting = game.film.crossing.setting
  live guests = game.film.crossing.party.guests().size
  live fed = @guests - game.film.crossing.hungry_guests().size

  <dl class="tally">
    <div>
      <dt>"Servings"</dt><dd class="soup">{wording.servings(game.film.crossing.soup.pan)}</dd>
    </div>
    <div><dt>"Guests fed"</dt><dd>"{@fed} of {@guests}"</dd></div>
    <div>
      <dt>"Docking in"</dt>
      <dd>{wording.countdown(@setting.docking_tick() - game.film.crossing.tick)}</dd>
    </div>
  </dl>
}
