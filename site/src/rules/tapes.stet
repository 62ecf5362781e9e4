// The head waiter's crossings, recorded as the keys that he held. They show that each one can be
// won, and the page can play them. rehearsal.tests found them.
import ./cook { Steering }
import ./reels { Reel }
import ./wedding { Wedding }

// Each word is a key and the ticks for which it's held: Up, Down, Left, Right, or W to wait.
fn tape(reel: Reel) -> Str {
  match reel {
    :one => """
      U100 W20 R34 L28 W85 U149 W20 L42 R28 W85 W15 U201 W20 R34 L28 W85 U150 W20 L34 R28 W85 U156
      W20
      """
    :two => """
      U100 W20 L34 R28 W85 U162 W20 R34 L28 W85 U138 W20 L34 R28 W85 U137 W20 R42 L28 W85 U150 W20
      L42 R28 W85 R32 W75 U163 W20 L18 R42 L28 W85 U156 W20
      """
    :three => """
      U100 W20 R34 L28 W85 U137 W20 L42 R28 W85 W120 U150 W20 R34 L28 W85 U138 W20 L42 R28 W85
      U150 W20 R34 L28 W85 R23 U150 W20 L42 R28 W85 R20 W105 U150 W20 R26 L28 W85 U156 W20
      """
    :four => """
      U100 W20 L34 R28 W85 U137 W20 R34 L28 W85 R19 W60 U150 W20 R18 L42 R28 W85 L23 W120 U138 W20
      R34 L28 W85 U137 W20 L34 R28 W85 W60 U138 W20 R42 L28 W85 U137 W20 L42 R28 W85 R20 W165 U138
      W20 L34 R42 L28 W85 U150 W20 R34 L42 R28 W85 U156 W20
      """
  }
}

// Line n is charter n's tape. Some take seconds to find, so the page can't search as it starts.
const charter_tapes: Str = embed "charter_tapes.txt"

table steering(key: u8) -> Steering {
  'U'  => Steering { pace: :ahead }
  'D'  => Steering { pace: :astern }
  'L'  => Steering { helm: :port }
  'R'  => Steering { helm: :starboard }
  else => Steering {}
}

// The steering for each tick of a tape.
pub fn unwind(words: Str) -> List<Steering> {
  var ticks = List<Steering>()
  for word in words.words() {
    count = word[1..].to_int() else panic("a word of a tape is a letter and a number")
    ticks.grow_by(count, steering(word[0]))
  }

  ticks
}

pub fn performance(wedding: Wedding) -> List<Steering> {
  match wedding {
    :reel(reel) => unwind(tape(reel))
    :charter(number) => unwind(charter_tapes.lines()[number - 1])
  }
}
