// What becomes of the light that falls on a glass, in whole percentages.
import ./route { Route }
import ./tracer { Trace }

pub table Fate | label: Str {
  through      | "Passes through"
  bounced      | "Bounces, then out"
  glanced      | "Glances off"
  inside       | "Fades inside"
}

pub type Ledger { percents: List<Int> }
  claim @percents.size == 4 and @percents.sum() == 100

// Rounding each share by itself could show more light than came in. So the hundred points are
// handed out one at a time, each to the fate that's owed the most.
pub fn Ledger.new(traced: Trace) -> Ledger {
  light = light_by_fate(traced)
  var percents = List.filled(4, 0)
  for _ in 0..100 {
    neediest = Fate.all.max_by(fate => 100 * light[Int(fate)] - percents[Int(fate)] * traced.caught)
      else panic("there are four fates")
    percents[Int(neediest)] += 1
  }

  Ledger { percents }
}

pub fn Ledger.percent(self, fate: Fate) -> Int { @percents[Int(fate)] }

fn light_by_fate(traced: Trace) -> [Int; 4] {
  var light = [0; 4]
  for beam in traced.outgoing { light[Int(fate_of(beam.route))] += beam.light }
  light[Int(Fate.inside)] = traced.caught - light.sum()
  light
}

fn fate_of(route: Route) -> Fate {
  if route.is_glint() { :glanced } else if route.bounces() == 0 { :through } else { :bounced }
}
