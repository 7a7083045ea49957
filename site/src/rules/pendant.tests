import ./plane { point }

expect Hook.under(point(382.0, 30.0)) == :one
expect Hook.under(point(540.0, 330.0)) == :two
expect Hook.under(point(618.0, 216.0)) == :three
expect Hook.under(point(700.0, 216.0)) is none

test "every ready-made glass can be aimed at the nose, from every hook" (
  hook: Hook,
  shape: Shape,
  material: Material,
) {
  hanging = Pendant { hook, glass: Glass { cut: shape.cut(), material }, thread: Thread(0.0) }
  angle = hanging.angle_for_nose(0.35) else panic("it can't")
  expect hanging.cast_at(Pose.near(angle, 0.35)).patches.any(it => it.contact() == :on_nose)
}
