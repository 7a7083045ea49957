import ./cut { Shape }
import ./pendant { Glass }
import ./pose { Pose }
import ./thread { Thread }

test "a slide of ten units takes a few dozen traces, and a corner that stays put takes none" {
  glass = Glass { cut: Shape.prism.cut(), material: :crystal }
  var pendant = Pendant(:two, glass, Thread(0.0))
  pendant.cast = pendant.cast_at(Pose { glass: 25_600, sun: 2000 })
  expect 12 <= casts_while_sliding(pendant, 0, Corner { x: 0, y: -80 }).size < 40
  expect casts_while_sliding(pendant, 0, Corner { x: 0, y: -90 }).is_empty()
}
