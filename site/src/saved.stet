// The glass, its hand-made cuts and its arrangement are kept in the browser, to outlast the visit.
import storage
import ./rules/collection { Collection }

// How often another tab has saved.
pub var outside_changes = 0

live slot = storage.slot("glass", Collection(), on.outside_change: @outside_changes += 1)

pub live collection = @slot.value

// The change is made to the newest that's saved, which this tab may not have heard of.
pub fn change(make_change: pure fn(edit Collection)) { @slot.change(make_change) }
