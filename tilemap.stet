// A map of tiles, keyed by zoom level and position, that covers any area with the best tiles on
// hand.

pub module

import ./area

pub type Area<n> = area.Area<n>
