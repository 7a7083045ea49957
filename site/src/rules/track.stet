// The height that a patch is staged at.
//
// A level slice gives each patch's bearing, but not its height. So each route is given a track, as
// if the faces were beveled.
import ./room { Location }
import ./route { Route }

// How far a ray drops for each meter that it goes, straight into the room or off to one side.
pub data Track { ahead: F64, aside: F64 }

// A fall of 1 here reaches the floor as far off as the nose is. The other tracks swoop down one
// wall, over the dog's back and up the other wall.
const tracks = [
  Track { ahead: 1.0, aside: 1.0 },
  Track { ahead: 1.8, aside: -0.1 },
  Track { ahead: 2.0, aside: 0.2 },
  Track { ahead: 1.0, aside: 1.0 },
  Track { ahead: 2.1, aside: -0.5 },
  Track { ahead: 1.0, aside: 1.0 },
  Track { ahead: 1.6, aside: 0.45 },
]

// Glints keep to the walls.
const glint_tracks = [Track { ahead: -0.45, aside: -0.45 }, Track { ahead: -0.1, aside: 0.2 }]

pub fn track_of(route: Route, source: Location) -> Track {
  choice = route.last_face() + 3 * route.bounces()
  track = if route.is_glint() {
    glint_tracks[choice % glint_tracks.size]
  } else {
    tracks[choice % tracks.size]
  }

  to_nose = (source.height - room.nose.height) / (room.nose.plan - source.plan).length()
  Track { ahead: track.ahead * to_nose, aside: track.aside * to_nose }
}

pub fn Track.fall(self, bearing: F64) -> F64 {
  @aside + (@ahead - @aside) * max(bearing.cos(), 0.0).powi(2)
}
