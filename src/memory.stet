// How long to make a list of zeros. Only the part of a long one that's written to takes memory.

// Below this many items, a huge page would mostly go to waste.
pub const long = 1 << 15

const huge_page = 2 << 20
const room_for_header = 256

// Filling memory takes several times longer in small pages than in huge ones. A list is all in huge
// pages only if it takes a whole number of them.
pub fn padded(needed: Size, item_bytes: Int) -> Size {
  require 1 <= item_bytes <= 64, needed <= 1 << 32
  claim result >= needed

  if needed < long { return needed }
  max(
    needed,
    ((needed * item_bytes + room_for_header).round_up(huge_page) - room_for_header) / item_bytes,
  )
}
