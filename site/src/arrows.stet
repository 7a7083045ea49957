// The keys that the room and the slice take while they have the focus.

// Each is a step of 1 on the screen. What it moves decides how far that is.
pub table Arrow | key: Str     | rightward: F64 | upward: F64 {
  left          | "ArrowLeft"  | -1.0           | 0.0
  right         | "ArrowRight" | 1.0            | 0.0
  up            | "ArrowUp"    | 0.0            | 1.0
  down          | "ArrowDown"  | 0.0            | -1.0
}

pub fn arrow_in(event: KeyEvent) -> Arrow? {
  Arrow.all.first_where(arrow => is_press_of(event, arrow.key))
}

// A key that's pressed with Alt, Ctrl or Meta is left to the browser. Shift makes no difference.
pub fn is_press_of(event: KeyEvent, key: Str) -> Bool {
  event.key == key and not (event.alt or event.ctrl or event.meta)
}
