// A helper for the tests of other rules.

pub fn hung_at(hook: Hook, across: Across, high: High) -> Pendant {
  Pendant { ..Pendant(hook, hook.first_glass(), Thread(0.0)), position: Position { across, high } }
}
