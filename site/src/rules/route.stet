// The faces that some light has met, in order. Light of every color that takes the same route
// lands in the same patch, so a route is also what a patch is known by as it moves.

// Faces are numbered from 1 in `digits`, so 132 went in at the first face, reflected off the third
// and left by the second. A single digit is a glint, which never went in.
pub data Route { digits: Size = 0, length: Size = 0 }

pub fn Route.then(self, face: Size) -> Route {
  Route { digits: @digits * 10 + face + 1, length: @length + 1 }
}

pub fn Route.last_face(self) -> Int { @digits % 10 - 1 }

pub fn Route.is_glint(self) -> Bool { @length == 1 }

// How often the light reflected inside, given that it left by the last face.
pub fn Route.bounces(self) -> Int { max(@length - 2, 0) }

test "a route remembers its faces" {
  route = Route {}.then(0).then(2).then(1)
  expect (route.digits, route.last_face(), route.bounces()) == (132, 1, 1)
  expect not route.is_glint() and Route {}.then(4).is_glint()
}
