import ./cut { Shape }
import ./pendant { Glass, Hook }
import ./spectrum { Material }
import ./thread { Thread }

fn is_on_nose(light: Cast, digits: Int) -> Bool {
  light.contacts.any(((route, contact)) => route.digits == digits and contact == :on_nose)
}

test "a visit of one tick is found, wherever it falls in a step, and either way round" {
  (shape, material, hook, visit, route) = each(
    (Shape.prism, Material.crystal, Hook.two, Pose { glass: 27_828, sun: 1300 }, 31),
    (Shape.wedge, Material.diamond, Hook.one, Pose { glass: 8057, sun: -1000 }, 12_312),
  )
  way = each(1, -1)
  var pendant = Pendant(hook, Glass { cut: shape.cut(), material }, Thread(0.0))
  for before in 1..120 {
    from = Pose { ..visit, glass: visit.glass - way * before }
    pendant.cast = pendant.cast_at(from)
    casts = casts_toward(pendant, Pose { ..from, glass: from.glass + way * 120 })
    expect casts.filter(it => is_on_nose(it, route)).map(it => it.pose) == [visit]
  }
}

test "looking inside steps costs less than the steps do" (
  shape: Shape,
  material: Material,
  hook: Hook,
) {
  var pendant = Pendant(hook, Glass { cut: shape.cut(), material }, Thread(0.0))
  pendant.cast = pendant.cast_at(Pose { sun: 2000 })
  expect 300 <= casts_toward(pendant, Pose { glass: 36_000, sun: 2000 }).size < 600
}

test "a visit is found though its patch is much too faint at one end of the step" {
  glass = Glass { cut: Shape.wedge.cut(), material: :crown }
  var pendant = Pendant(:one, glass, Thread(0.0))
  (from, to) = each((28560, 28680), (28680, 28560))
  pendant.cast = pendant.cast_at(Pose { glass: from, sun: 2300 })
  casts = casts_toward(pendant, Pose { glass: to, sun: 2300 })
  expect not is_on_nose(pendant.cast, 321) and casts.any(it => is_on_nose(it, 321))
}
