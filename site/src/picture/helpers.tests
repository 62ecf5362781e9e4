// Measures what the wardrobe draws.
import ./pen { Spot }
import ./wardrobe { Mark }

// The edge of each filled shape among these marks.
pub fn edges(marks: [Mark]) -> List<List<Spot>> {
  marks.filter_map(mark => if mark is :shape(path, _) { some(edge(path)) } else { none })
}

// The wardrobe's paths are absolute. An arc is taken as a straight line.
fn edge(path: Str) -> List<Spot> {
  var spaced = path.replace("-", " -"), points = List<Spot>()
  for letter in ["M", "L", "H", "V", "Q", "A", "Z"] {
    spaced = spaced.replace(letter, ",{letter} ")
  }

  for command in spaced[1..].split(',') {
    from = points.last() else Spot {}
    numbers =
      command[1..].words().list().map(word => word.to_float() else panic("expected a number"))
    match (command[0], numbers) {
      ('H', [x]) => points.push(Spot { x, y: from.y })
      ('V', [y]) => points.push(Spot { x: from.x, y })
      ('Q', [pull_x, pull_y, x, y]) => {
        for step in 1..=12 {
          share = F64(step) / 12.0
          points.push(Spot {
            x: curve(from.x, pull_x, x, share),
            y: curve(from.y, pull_y, y, share),
          })
        }
      }
      (_, [.., x, y]) => points.push(Spot { x, y })
      else => continue
    }
  }

  points
}

fn curve(from: F64, pull: F64, to: F64, share: F64) -> F64 {
  (1.0 - share).powi(2) * from + 2.0 * share * (1.0 - share) * pull + share.powi(2) * to
}

pub fn encloses(edge: [Spot], x: F64, y: F64) -> Bool {
  var crossings = 0
  for index, from in edge {
    to = edge[(index + 1) % edge.size]
    if (from.y > y) == (to.y > y) { continue }
    if x < from.x + (to.x - from.x) * (y - from.y) / (to.y - from.y) { crossings += 1 }
  }

  crossings % 2 == 1
}
