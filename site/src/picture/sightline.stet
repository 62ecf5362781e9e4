// What the cook and his pan stand in front of, as the camera sees them.
import ../rules/party { Body }
import ../rules/space { Point }
import ./camera { Camera }

// His outline in meters: out to the pan's handles, and up to its floor and to its highest wave.
const half_width = 0.78
const figure_top = 1.8
const pan_top = 2.4

// He fades over this distance as something passes behind him, so that he doesn't blink.
const fringe = 0.3

// How far anything has gone behind him, and behind him or the pan, from 0 when all is clear to 1.
pub data Eclipse { figure: F64 = 0.0, pan: F64 = 0.0 }

pub fn eclipse(camera: Camera, cook: Point, bodies: [Body]) -> Eclipse {
  var worst = Eclipse {}
  (near, sin, cos) = (camera.see(cook), camera.roll.sin(), camera.roll.cos())
  for body in bodies {
    far = camera.see(body.at)

    // These are in meters at the cook's distance, and lean with the deck as he does.
    (right, up) = ((far.x - near.x) / near.scale, (near.y - far.y) / near.scale)
    (aside, feet) = (right * cos - up * sin, up * cos + right * sin)
    half_body = (body.role.radius + body.role.length / 2.0) * far.scale / near.scale

    behind = min(half_width + half_body - aside.abs(), body.at.z - cook.z)
    worst.figure = max(worst.figure, depth(min(behind, figure_top - feet)))
    worst.pan = max(worst.pan, depth(min(behind, pan_top - feet)))
  }

  worst
}

fn depth(overlap: F64) -> F64 { min(overlap / fringe, 1.0) }
