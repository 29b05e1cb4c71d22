// The card that's been picked up, and is waiting for a side.
import ./rules/board { Slot }

pub var slot: Slot? = none

pub fn pick_up(slot: Slot) { @slot = slot }
pub fn put_back() { @slot = none }
