// One frame of the film, drawn from back to front.
import ../rules/crossing { Crossing }
import ./camera { Camera }
import ./ferry
import ./pen { Pen }
import ./sea

pub fn draw(pen: Pen, camera: Camera, crossing: Crossing) {
  sea.draw(pen, camera, crossing.reel, crossing.tick)
  ferry.draw_deck(pen, camera, crossing.reel)
  ferry.draw_rigging(pen, camera, crossing.reel, crossing.tick)
}
