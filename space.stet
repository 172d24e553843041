// Decides where on the stack a frame goes, and whether it fits. Saving, entering and adding all ask
// here.

import ./layout { Layout, align_down, header_alignment, header_size }

must not panic

// The top of the stack isn't inside the memory that was given.
pub data OutsideStack { top: Int }

OutsideStack is Shown {
  fn text(self) -> Text { "address {@top} is outside the stack" }
}

// The stack is short of space by this many bytes, or by more if that's the greatest Int.
pub data NoRoom { missing: Int }

NoRoom is Shown {
  fn text(self) -> Text { "the stack is {@missing} bytes too small" }
}

// The highest aligned address for a header that ends at or below `top`. It may be below 0.
pub inline fn header_below(top: Int, stack: [u8]) -> Int fails OutsideStack {
  if top < 0 or top > stack.size { fail OutsideStack { top } }
  align_down(top - header_size, header_alignment)
}

// Where a frame starts, rounded down to the header's alignment.
pub inline fn aligned_start(plan: Layout, header: Int) -> Int {
  proved require -header_size <= header

  align_down(header + plan.overflow_start, header_alignment)
}

// Checks that something that reaches down to `lowest` stays at or above `floor`.
pub inline fn check_fit(lowest: Int, floor: Int) fails NoRoom {
  if lowest < floor { fail NoRoom { missing: floor.saturating_sub(lowest) } }
}
