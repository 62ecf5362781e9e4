// The words over the film: title cards, the reminder to go back, and the first reel's lessons.
import ./game
import ./rules/lesson

pub view TitleCard() {
  <div class="title-card" role="status">
    if game.film.card() is some(words) { <p class="ornate" key={words}>{words}</p> }
    if game.film.reminder() is some(words) { <div class="reminder">{words}</div> }
  </div>
}

pub view Prompter() {
  live current = lesson.next(game.film.crossing)

  if @current is some(current) {
    <p class="prompter">
      match current {
        :walk => {
          "Hold " <kbd>"↑"</kbd> " or drag up, and stop on the chalk line."
        }
        :go_back => { "Too far! " <kbd>"↓"</kbd> " takes you back to the line." }
        :run(is_to_starboard) => {
          (toward, away) = if is_to_starboard { ("→", "←") } else { ("←", "→") }
          "From mid-deck, run "
          <kbd>{toward}</kbd>
          " at the bowl. When “Ready…” runs out, swerve back "
          <kbd>{away}</kbd>
        }
        :calm => "To calm the slosh, step the way the lit arrow points."
      }
    </p>
  }
}
