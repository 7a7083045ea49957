// How the scripts run their trials, and report on them. They're scripts, and not tests, so that the
// trials can run on every core.
import parallel

// `found` is what a trial came across, which shows whether it tested anything.
pub data Outcome<Found> { found: Found, faults: List<Text> = [] }

// Runs as many trials as the command line asks for. Each is drawn from its number alone.
pub fn run<Trial, Found: Owned>(
  usual_count: Int,
  draw: fn(Int) -> Trial,
  check: pure fn(Trial) -> Outcome<Found>,
) -> List<Outcome<Found>> {
  count = Env.args().first()?.to_int() else usual_count
  parallel.map(List.filled_by(count, number => draw(number)), trial => check(trial))
}

// Prints the faults and a summary, and returns the exit code. Trials that had no faults still fail
// if they didn't find enough to show anything.
pub fn report<Found>(outcomes: [Outcome<Found>], findings: Str, has_found_enough: Bool) -> u8 {
  faults = outcomes.flat_map(it => it.faults)
  for fault in faults { Console.print(fault) }

  Console.print("{outcomes.size} trials had {findings}, and {faults.size} faults.")
  if faults.is_empty() and has_found_enough { 0 } else { 1 }
}
