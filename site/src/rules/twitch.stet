// How each stir shows on the dog.
import ./lane { Lane }

// Every stir wrinkles the nose, and moves one more part too. `word` floats up from the nose.
pub table Gesture | word: Str  | seconds: F64 {
  ear             | "sniff"    | 1.1
  paw             | "twitch"   | 1.1
  tail            | "snuffle"  | 1.3
  peek            | "hm?"      | 1.8
  sneeze          | "a-tchoo!" | 1.3
}

const routine: List<Gesture> = [
  :ear, :tail, :paw, :ear, :peek, :tail, :paw, :ear, :tail, :paw, :ear, :sneeze,
]

// `stir` counts from 0, and `progress` runs from 0 to 1. With no lane, its word is left out.
pub data Twitch { stir: Int, lane: Lane?, progress: F64 = 0.0 }

// `begun` counts the twitches that have ever started.
pub type Twitches { pub readonly playing: List<Twitch>, pub readonly begun: Int }
  // No stir has two twitches.
  claim every later in 0..@playing.size {
    every earlier in 0..later { @playing[earlier].stir < @playing[later].stir }
  }
  claim every twitch in @playing { twitch.stir < @begun }
  // No two words share a lane.
  claim every later in 0..@playing.size {
    every earlier in 0..later {
      @playing[later].lane is none or @playing[earlier].lane != @playing[later].lane
    }
  }

pub fn Twitches.new() -> Twitches { Twitches { playing: [], begun: 0 } }

pub fn Twitch.gesture(self) -> Gesture { routine[@stir % routine.size] }

// Lets time pass, and starts one twitch for each of the dog's stirs that hasn't had one.
pub fn Twitches.advance(edit self, seconds: F64, stirs: Int) {
  proved require @begun <= stirs
  claim has_caught_up(old self, self, stirs)

  // A twitch plays to its end.
  claim every twitch in old @playing {
    if twitch.after(seconds).progress < 1.0 { @is_playing(twitch.stir) }
  }

  @playing = @playing.map(twitch => twitch.after(seconds)).filter(twitch => twitch.progress < 1.0)
  for stir in @begun..stirs {
    lane = Lane.all.first_where(it => @playing.all(twitch => twitch.lane != it))
    @playing.push(Twitch { stir, lane })
  }

  @begun = stirs
}

fn Twitch.after(self, seconds: F64) -> Twitch {
  Twitch { ..self, progress: @progress + seconds / @gesture().seconds }
}

// Each stir that was waiting for its twitch has one, and no earlier twitch has started again.
pub spec fn has_caught_up(before: Twitches, after: Twitches, stirs: Int) -> Bool {
  after.begun == stirs
    and every stir in before.begun..stirs { after.is_playing(stir) }
    and every twitch in after.playing {
      twitch.stir >= before.begun or before.is_playing(twitch.stir)
    }
}

spec fn Twitches.is_playing(self, stir: Int) -> Bool {
  any twitch in @playing { twitch.stir == stir }
}

test "each stir plays one twitch, once" {
  var twitches = Twitches()
  twitches.advance(0.0, 2)
  twitches.advance(0.5, 2)
  expect twitches.playing.map(it => it.gesture()) == [:ear, :tail]
  twitches.advance(0.7, 3)
  expect twitches.playing.map(it => it.stir) == [1, 2]
  twitches.advance(5.0, 3)
  expect twitches.playing.is_empty()
}

test "a twitch runs evenly from its start to its end, in its gesture's time" {
  (stir, seconds) = each((0, 1.1), (1, 1.3), (2, 1.1), (4, 1.8), (11, 1.3), (16, 1.8))
  var twitches = Twitches { playing: [], begun: stir }
  twitches.advance(9.0, stir + 1)
  expect twitches.playing == [Twitch { stir, lane: :above, progress: 0.0 }]
  for third in 1..=3 {
    twitches.advance(0.33 * seconds, stir + 1)
    expect twitches.playing[0].progress.is_near(0.33 * F64(third), 1e-9)
  }

  twitches.advance(0.02 * seconds, stir + 1)
  expect twitches.playing.is_empty()
}

test "a word that has no room is left out for good, though its twitch plays" {
  var twitches = Twitches()
  twitches.advance(0.0, 5)
  expect twitches.playing.map(it => it.lane) == [:above, :ahead, :behind, :high_ahead, none]

  // The first, third and fourth have ended.
  twitches.advance(1.2, 7)
  expect twitches.playing.map(it => it.stir) == [1, 4, 5, 6]
  expect twitches.playing.map(it => it.lane) == [:ahead, none, :above, :behind]
}
