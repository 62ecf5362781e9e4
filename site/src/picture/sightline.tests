import ../rules/cast { Role }
import ./helpers { encloses }
import ./pen { Spot }

const cook = Point { z: 10.0 }

// This is a wide window and a level deck.
fn eclipse_of(role: Role, aside: F64, ahead: F64) -> Eclipse {
  body = Body { role, at: cook + Point { x: aside, z: ahead } }
  eclipse(Camera(1280.0, 720.0, cook.z, 0.0), cook, [body])
}

test "the cook and the pan each stay solid unless something is behind them" {
  expect eclipse_of(:cousins, 0.0, 2.0) == Eclipse { figure: 1.0, pan: 1.0 }
  expect eclipse_of(:cousins, 2.0, 2.0) == Eclipse {}
  expect eclipse_of(:cousins, 0.0, -1.0) == Eclipse {}
  expect eclipse_of(:bench, 1.5, 1.0) == Eclipse { figure: 1.0, pan: 1.0 }
  expect eclipse_of(:bench, 0.0, 9.0) == Eclipse { pan: 1.0 }
  expect eclipse_of(:bench, 0.0, 20.0) == Eclipse {}
  expect eclipse_of(:cook, 0.0, 0.0) == Eclipse {}
}

test "in any window and any roll, whatever has its feet behind the cook or the pan shows through" (
  across: u8,
  down: u8,
) {
  camera =
    Camera(320.0 + 14.0 * F64(across), 280.0 + 8.0 * F64(down), 10.0, each(-0.135, 0.0, 0.135))
  at = Point { ..cook, x: each(-4.0, 0.0, 2.0) }
  (figure, pan) = (outline(camera, at, 0.4, 1.5), outline(camera, at, 0.6, 2.1))
  var hidden = 0
  for x in -20..=20 {
    for z in 2..50 {
      body = Body { role: :cake, at: Point { x: F64(x) / 4.0, z: at.z + F64(z) / 4.0 } }
      (feet, seen) = (camera.see(body.at), eclipse(camera, at, [body]))
      if not encloses(pan, feet.x, feet.y) { continue }
      expect seen.pan == 1.0 and (seen.figure == 1.0 or not encloses(figure, feet.x, feet.y))
      hidden += 1
    }
  }

  expect hidden > 0
}

fn outline(camera: Camera, feet: Point, half: F64, top: F64) -> List<Spot> {
  [(-half, 0.0), (-half, top), (half, top), (half, 0.0)].map(
    ((x, y)) => camera.see(feet + Point { x, y })
  )
}
