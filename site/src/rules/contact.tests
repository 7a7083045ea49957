import math { tau }
import ./patch { patch_between }

test "a patch is on the nose from when its edge touches it" {
  expect contact_of(patch_between(-0.2, 0.2)) == :on_nose
  expect contact_of(patch_between(0.039, 0.2)) == :on_nose
  expect contact_of(patch_between(0.041, 0.2)) == :beside
  expect contact_of(patch_between(-0.064, -0.2)) == :beside
  expect contact_of(patch_between(-0.066, -0.2)) == :away
  expect contact_of(patch_between(tau - 0.1, tau + 0.1)) == :on_nose
  expect contact_of(patch_between(3.0, 3.3)) == :away
}

test "a missing color keeps a patch beside the nose only from the end that it's missing at" {
  (red, violet, colors, contact) = each(
    (-0.26, -0.06, (0, 6), Contact.beside),
    (-0.28, -0.08, (0, 6), Contact.away),
    (-0.28, -0.08, (1, 7), Contact.away),
    (0.06, 0.26, (1, 7), Contact.beside),
    (0.08, 0.28, (1, 7), Contact.away),
    (0.08, 0.28, (0, 6), Contact.away),
  )
  whole = patch_between(red, violet)
  expect contact_of(Patch { ..whole, bands: whole.bands[colors.0..colors.1] }) == contact
}

test "a patch that's flaring is beside the nose only if a flare could get there" {
  (bearing, to_face, contact) = each(
    (0.3, -0.2, Contact.beside),
    (-0.3, 0.2, Contact.beside),
    (0.3, -0.1, Contact.away),
    (0.1, 0.2, Contact.away),
    (0.4, -0.4, Contact.away),
  )
  band = Band { color: :red, bearing, half_width: 0.01, light: least_light, to_face }
  expect contact_of(Patch { ..patch_between(0.0, 0.0), bands: [band] }) == contact
}

test "a patch that passes over the nose, or falls short, isn't on it" {
  expect contact_of(patch_between(-0.2, 0.2, fall: each(0.3, 0.7))) == :away
}

test "a patch has to show to be on the nose, and has left it once it has half that light" {
  (light, is_visible, contact) = each(
    (120_000, true, Contact.on_nose),
    (119_999, false, Contact.beside),
    (60_000, false, Contact.beside),
    (59_999, false, Contact.away),
  )
  band = Band { color: :red, bearing: 0.0, half_width: 0.01, light, to_face: 1.0 }
  found = Patch { ..patch_between(0.0, 0.0), bands: [band] }
  expect (found.is_visible(), contact_of(found)) == (is_visible, contact)
}
