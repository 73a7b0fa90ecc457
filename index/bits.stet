// Turns a mask into a list, without a branch for each of its bits.
import masks

// It writes this many positions at a time, whether or not they exist, so a list needs spare room.
pub const spare = 8

// Writes `base` plus the position of each set bit, starting at `at`, and returns where they end.
pub inline fn put_positions(mask: u64, base: u16, edit out: [u16], at: Size) -> Size {
  require base <= u16.max_value() - 64
  claim result == at + mask.count_ones()

  var left = mask, next = at
  loop {
    edit group = out[next..next + spare]
    for k in 0..spare {
      group[k] = base + u16(masks.first_set_bit(left))
      left = masks.clear_first_set_bit(left)
    }

    if left == 0 { return at + mask.count_ones() }
    next += spare
  }
}
