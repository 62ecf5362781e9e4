import crc

import ./party { Routine }

const numbers: List<Charter> = List.filled_by(400, index => index + 1)

fn guests(charter: Charter) -> List<Member> {
  passengers(charter).filter(member => member.role.part == :guest)
}

test "each charter has its reel's weather, and the guests that the table gives" {
  (first, like, sizes, moving) = each(
    (1, Reel.one, [4, 5], 1),
    (2, Reel.two, [5, 6], 2),
    (3, Reel.three, [7, 8], 3),
    (4, Reel.four, [8, 9], 4),
  )
  var seen = Set<Int>()
  for charter in first..=400 by 4 {
    expect reel(charter) == like and sizes.has(guests(charter).size)
    expect guests(charter).count(guest => guest.routine is not :stands) >= moving
    seen.add(guests(charter).size)
  }

  expect seen.size == 2
}

fn is_behind(guest: Member, musician: Member) -> Bool {
  musician.role is :accordionist | :tuba_player
    and guest.routine is :stands
    and (guest.home.z - musician.home.z).abs() < musician.role.radius
    and 0.0 < musician.home.x / guest.home.x < 1.0
}

fn is_a_pair(member: Member) -> Bool { member.role is :cousins | :neighbors | :in_laws }

test "each charter has a waltzing pair, a sliding bench, a guest behind a musician, and nobody twice" {
  for charter in numbers {
    aboard = passengers(charter)
    expect aboard.any(one => is_a_pair(one) and one.routine is :waltzes(radius, _) and radius > 1.0)
    expect aboard.any(one => one.role == :bench and one.routine is :slides(reach) and reach > 1.0)
    expect guests(charter).any(guest => aboard.any(one => is_behind(guest, one)))

    people =
      aboard.map(one => one.role).filter(role => role != :bench) + [Role.bride, :groom, :cook]
    expect Set.of(people).size == people.size
  }
}

test "no two charters share a title, or have the same guests in the same order on the same sides" {
  line_ups = numbers.map(charter => {
    guests(charter).sorted_by(one => one.home.z).map(one => (one.role, one.home.x > 0.0))
  })

  expect Set.of(line_ups).size == 400
  expect Set.of(numbers.map(charter => title(charter))).size == 400
    and title(1) == "Mabel Weds Horace"
}

test "in each weather, the dancers, benches and musicians turn up all along the deck" {
  like = Reel.all[each(0..4)]
  aboard = numbers.filter(charter => reel(charter) == like).flat_map(charter => passengers(charter))
  for role in [Role.cousins, :bench, :accordionist] {
    places =
      aboard.filter(one => one.role == role).map(one => "{one.home.x > 0.0} {one.home.z.round()}")
    expect Set.of(places).size >= 12
  }

  rhythms = aboard
    .filter(one => is_a_pair(one))
    .map(one => if one.routine is :waltzes(_, beat) { beat } else { 0 })
  expect Set.of(rhythms).size == 6 and not rhythms.has(0)
}

// How far a routine ever takes someone from home, across the deck and along it.
fn range(routine: Routine) -> (F64, F64) {
  match routine {
    :stands => (0.0, 0.0)
    :waltzes(radius, _) => (radius, 0.75 * radius)
    :slides(reach) => (reach, 0.0)
    :paces(reach, _) => (0.0, reach)
  }
}

test "everyone keeps within the range of their routine" (charter: Charter, tick: u16) {
  for member in passengers(charter) {
    ((across, along), at) = (range(member.routine), member.body(reel(charter).swell(), tick).at)
    expect at.x.is_near(member.home.x, across + 0.000001)
    expect at.z.is_near(member.home.z, along + 0.000001)
  }
}

// This compares the whole of the deck that each could cover, so it holds at every tick.
test "in no charter can anyone reach the rail, anybody else, or a cook who stays at the start" {
  for charter in numbers {
    aboard = passengers(charter) + [place(:cook, 0.0, 2.0)]
    halves = aboard.map(one => (range(one.routine).0 + one.role.length / 2.0, range(one.routine).1))
    for index, one in aboard {
      (across, along) = halves[index]
      foremost = one.home.z + along + one.role.radius
      expect one.home.x.abs() + across + one.role.radius < reel(charter).half_width(foremost)

      // The couple stand beyond the end of the crossing.
      expect foremost < reel(charter).length
      for earlier, other in aboard[..index] {
        aside = max(0.0, (one.home.x - other.home.x).abs() - across - halves[earlier].0)
        apart = max(0.0, (one.home.z - other.home.z).abs() - along - halves[earlier].1)
        expect aside.hypot(apart) > one.role.radius + other.role.radius + 0.01
      }
    }
  }
}

// Saved stars and times would belong to another wedding if this changed.
test "every number still gives the charter that it always has" {
  expect crc.crc32(0, numbers.map(charter => manifest(charter)).join("\n")) == 350725331
}

fn manifest(charter: Charter) -> Text {
  places = passengers(charter).map(member => {
    at = member.body(reel(charter).swell(), 100).at
    "{member.role.name} {at.x.to_fixed(3)} {at.z.to_fixed(3)}"
  })

  "{title(charter)}: {places.join(", ")}"
}

test parse {
  "1"                    => 1
  " 400 "                => 400
  "039"                  => 39
  "0"                    => none
  "401"                  => none
  "-3"                   => none
  "2.5"                  => none
  "1e2"                  => none
  "3 9"                  => none
  "soup"                 => none
  ""                     => none
  "18446744073709551617" => none
}
