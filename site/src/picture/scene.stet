// One frame of the film, drawn from back to front.
import ../rules/aim { Aim }
import ../rules/cast { Role }
import ../rules/crossing { Crossing }
import ../rules/flight
import ../rules/party { Body, bowl_height }
import ../rules/soup { Drop }
import ../rules/space { Point }
import ../rules/tongue { pan_height }
import ./camera { Camera }
import ./ferry
import ./guides
import ./hero
import ./pen { Pen, Spot, black }
import ./people { Pose }
import ./sea
import ./sightline { Eclipse }
import ./tint

pub fn draw(pen: Pen, camera: Camera, crossing: Crossing, aim: Aim?) {
  sea.draw(pen, camera, crossing.setting, crossing.tick)
  ferry.draw_deck(pen, camera, crossing.setting)
  tint.stains_underfoot(pen, camera, crossing.soup.stains)
  guides.draw_chalk(pen, camera, crossing)
  if aim is some(aimed) { guides.draw_aim(pen, camera, aimed) }
  ferry.draw_rigging(pen, camera, crossing.setting, crossing.tick)

  bodies = crossing.bodies().filter(body => body.at.z > camera.nearest())
  eclipse = sightline.eclipse(camera, crossing.cook.at, bodies)
  for body in bodies.sorted_by(body => -body.at.z) {
    // Those astern of the cook fade, so that they never hide him.
    opacity = (body.at.z - camera.z + 3.5) / 2.0
    pen.faintly(opacity, () => {
      pen.at(camera.place(body.at), () => draw_body(pen, crossing, body, eclipse))
    })
  }

  tint.tongues(pen, camera, crossing.soup.flying)
  if bodies.first_where(body => body.role == crossing.newlywed_being_served()) is some(newlywed) {
    draw_pouring(pen, camera, crossing.cook.at, newlywed.bowl())
  }

  if crossing.setting == :four { sea.draw_rain(pen, camera, crossing.tick) }
}

fn draw_body(pen: Pen, crossing: Crossing, body: Body, eclipse: Eclipse) {
  width = 100.0 * (body.role.radius + body.role.length / 2.0)
  pen.faintly(0.22, () => pen.dot(0.0, 0.0, width + 10.0, 13.0, black))
  if body.role == :cook {
    hero.draw(pen, crossing, eclipse: eclipse)
    pen.like_glass(eclipse.figure, glass => draw_stains(glass, crossing, :cook))
  } else {
    draw_passenger(pen, crossing, body)
    draw_stains(pen, crossing, body.role)
  }
}

// A stain's place is on someone who's standing still, so it has to follow their pose.
fn draw_stains(pen: Pen, crossing: Crossing, role: Role) {
  for side in [-1.0, 1.0] {
    pose = if role == :cook {
      hero.lean(crossing.cook)
    } else {
      people.shift(role, side, crossing.tick)
    }

    pen.at(pose, () => {
      for index, stain in crossing.soup.stains {
        if stain.surface == :person(role) and (stain.at.x < 0.0) == (side < 0.0) {
          tint.dollop(pen, 100.0 * stain.at.x, -100.0 * stain.at.y, 5.0, index)
        }
      }
    })
  }
}

fn draw_passenger(pen: Pen, crossing: Crossing, body: Body) {
  gaze = (crossing.cook.at.x - body.at.x).clamp(-1.0, 1.0)
  people.draw(pen, body.role, Pose {
    mood: people.mood(body.role, crossing.soup),
    gaze,
    tick: crossing.tick,
  })

  if body.role.has_bowl() {
    held = (lunge(crossing, body) - body.at) * 100.0
    people.draw_bowl(
      pen,
      body.role,
      Spot { x: held.x, y: -held.y - 0.4 * held.z },
      crossing.soup.bowl(body.role),
    )
  }
}

// Where a bowl is held, as its owner stretches for the soup that's coming down near it.
fn lunge(crossing: Crossing, body: Body) -> Point {
  coming = crossing.soup.flying
    .filter(drop => drop.velocity.y < -2.0)
    .map(drop => Drop { ..drop, at: flight.touchdown(drop, bowl_height) })
    .filter(drop => flight.can_catch(body, drop))
  nearest = coming.first() else return body.bowl()
  body.bowl().toward(nearest.at, min(1.0, F64(coming.size) / 5.0))
}

fn draw_pouring(pen: Pen, camera: Camera, cook: Point, bowl: Point) {
  arc = List.filled_by(14, index => {
    share = F64(index) / 13.0
    bowl.toward(Point { ..cook, y: pan_height }, share) + Point { y: 3.6 * share * (1.0 - share) }
  })

  tint.ribbon(pen, arc.map(point => camera.see(point)))
}
