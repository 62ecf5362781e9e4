// Soup for the Wedding Ferry: a silent comedy in four reels.
import ./projector { Projector }

view Page() {
  <main class="cinema dark"><Projector/></main>
}
