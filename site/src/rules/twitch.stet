// How each stir shows on the dog.

// Every stir wrinkles the nose, and moves one more part too. `word` floats up from the nose.
pub table Gesture | word: Str  | seconds: F64 {
  ear             | "sniff"    | 1.1
  paw             | "twitch"   | 1.1
  tail            | "snuffle"  | 1.3
  peek            | "hm?"      | 1.8
  sneeze          | "a-tchoo!" | 1.3
}

const routine: List<Gesture> = [
  :ear, :tail, :paw, :ear, :peek, :tail, :paw, :ear, :tail, :paw, :ear, :sneeze,
]

// `stir` counts from 0, and `progress` runs from 0 to 1.
pub data Twitch { stir: Int, progress: F64 = 0.0 }

// `begun` counts the twitches that have ever started.
pub type Twitches { pub readonly playing: List<Twitch>, begun: Int }

pub fn Twitches.new() -> Twitches { Twitches { playing: [], begun: 0 } }

pub fn Twitch.gesture(self) -> Gesture { routine[@stir % routine.size] }

// Lets time pass, and starts one twitch for each of the dog's stirs that hasn't had one.
pub fn Twitches.advance(edit self, seconds: F64, stirs: Int) {
  for edit twitch in @playing { twitch.progress += seconds / twitch.gesture().seconds }
  @playing.retain(twitch => twitch.progress < 1.0)
  for stir in @begun..stirs { @playing.push(Twitch { stir }) }
  @begun = stirs
}

test "each stir plays one twitch, once" {
  var twitches = Twitches()
  twitches.advance(0.0, 2)
  twitches.advance(0.5, 2)
  expect twitches.playing.map(it => it.gesture()) == [:ear, :tail]
  twitches.advance(0.7, 3)
  expect twitches.playing.map(it => it.stir) == [1, 2]
  twitches.advance(5.0, 3)
  expect twitches.playing.is_empty()
}
