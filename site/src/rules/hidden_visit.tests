import ./patch { Band, patch_between }
import ./track { Track }

test "a visit may hide between two poses only if a patch is near, and nearly bright enough" {
  (near, far) = (patch_between(0.3, 0.5), patch_between(0.4, 0.6))
  expect not may_slip_by(near, [far], 120)

  // A color that's lost on the way may have flared out to the nose first.
  fewer = Patch { ..far, bands: far.bands[..6] }
  expect may_slip_by(near, [fewer], 120) and not may_slip_by(near, [fewer], 30)
  expect may_slip_by(near, [], 120) and not may_slip_by(far, [], 120)

  // If it's on the nose in the other pose, it's felt there.
  expect not may_slip_by(near, [Patch { ..near, bands: patch_between(0.0, 0.2).bands[..6] }], 120)

  faint = Patch { ..near, bands: [Band { ..near.bands[0], bearing: 0.0, light: 100_000 }] }
  expect may_slip_by(near, [faint], 2)
  expect may_slip_by(faint, [faint], 40) and not may_slip_by(faint, [faint], 39)
}

test "a visit may hide where a patch swoops over one corner of the nose" {
  // The rays from 0.02 to 0.03 land on the nose, and those that are nearer its middle fall short.
  track = Track { ahead: 0.65, aside: -143.0 }
  patches = [-0.005, 0.025, 0.045].map(it => Patch { ..patch_between(it, it), track })
  expect patches.map(it => contact_of(it) == :on_nose) == [false, true, false]
  expect may_slip_by(patches[0], [patches[2]], 120)
}
