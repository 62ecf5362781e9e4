// One frame of the film, drawn from back to front.
import ../rules/crossing { Crossing }
import ../rules/party { Body }
import ./camera { Camera }
import ./ferry
import ./pen { Pen, black }
import ./people { Pose }
import ./sea

pub fn draw(pen: Pen, camera: Camera, crossing: Crossing) {
  sea.draw(pen, camera, crossing.reel, crossing.tick)
  ferry.draw_deck(pen, camera, crossing.reel)
  ferry.draw_rigging(pen, camera, crossing.reel, crossing.tick)
  for body in crossing.reel.bodies(crossing.tick).sorted_by(body => -body.at.z) {
    if body.at.z > camera.nearest() {
      pen.at(camera.place(body.at), () => draw_body(pen, crossing, body))
    }
  }
}

fn draw_body(pen: Pen, crossing: Crossing, body: Body) {
  width = 100.0 * (body.role.radius + body.role.length / 2.0)
  pen.faintly(0.22, () => pen.dot(0.0, 0.0, width + 10.0, 13.0, black))
  gaze = (crossing.cook.at.x - body.at.x).clamp(-1.0, 1.0)
  people.draw(pen, body.role, Pose { mood: :calm, gaze, tick: crossing.tick })
}
