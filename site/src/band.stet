// The music and the sound effects. A bar of the waltz lasts as long as one swing of the soup.
import ./records
import ./rules/happenings { Happening }
import ./speaker { Instrument, Note, Speaker }

// Notes are MIDI numbers. Each bar has a bass note, a chord, and three beats of tune, where 0
// rests.
data Bar { bass: Int, chord: List<Int>, tune: List<Int> }

fn tonic(take tune: List<Int>) -> Bar { Bar { bass: 48, chord: [60, 64, 67], tune } }
fn subdominant(take tune: List<Int>) -> Bar { Bar { bass: 41, chord: [60, 65, 69], tune } }
fn dominant(take tune: List<Int>) -> Bar { Bar { bass: 43, chord: [59, 65, 67], tune } }

const waltz: List<Bar> = [
  tonic([76, 75, 76]),
  tonic([79, 0, 76]),
  dominant([77, 76, 74]),
  dominant([71, 0, 67]),
  dominant([74, 73, 74]),
  dominant([77, 0, 81]),
  tonic([79, 78, 79]),
  tonic([76, 0, 0]),
  tonic([76, 79, 84]),
  tonic([83, 0, 82]),
  subdominant([81, 77, 72]),
  subdominant([81, 0, 80]),
  tonic([79, 76, 72]),
  dominant([74, 77, 71]),
  tonic([72, 76, 79]),
  tonic([72, 0, 0]),
]

pub fn play_beat(beat: Int) {
  bar = waltz[beat / 3 % waltz.size]
  if beat % 3 == 0 {
    sound(:tuba, bar.bass)
  } else {
    for note in bar.chord { sound(:piano, note) }
  }

  // An accordion has two reeds for each note, tuned a little apart.
  melody = bar.tune[beat % 3]
  if melody > 0 {
    for cents in [-7.0, 7.0] { sound(:accordion, melody, detune: cents) }
  }
}

pub fn react(happening: Happening) {
  match happening {
    :sloshed => sound(:drip, 52, slide: 9)
    :threw => sound(:whistle, 69, slide: 30)
    :splashed(_) => sound(:drip, 55 + Random.below(14), slide: -14)
    :bumped(_) => sound(:tuba, 52, slide: -24)
    :fed(_) | :ended(:at_the_bow) => chime()
    :pan_is_short | :ended(:docked) => sound(:whistle, 76, slide: -24)
    else => return
  }
}

action chime() {
  overlap if running

  for note in [84, 88, 91] {
    sound(:bell, note)
    await sleep(80ms)
  }
}

fn sound(instrument: Instrument, note: Int, slide: Int = 0, detune: F64 = 0.0) {
  if records.is_muted { return }
  Speaker.play(Note { instrument, pitch: note, slide, detune })
}
