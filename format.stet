// The bytes of a frame's header. Numbers are little-endian.
//
//   offset  size
//        0     4  "FRAM"
//        4     4  the size of the overflow area, which ends where the header starts
//        8     8  pc
//       16     8  status
//       24   128  the general registers
//      152    40  the directory, with an entry for each set in the order that they were placed
//      192   192  the spare area
//
// The older header is the same, but for zeros in place of the overflow's size, the directory and
// the spare area. Whatever is unused is still zero.

import ./layout { Layout, header_size }
import ./processor { RegisterSet }

must not panic

pub const magic: u32 = 0x4d41_5246
pub const overflow_size_offset = 4
pub const pc_offset = 8
pub const status_offset = 16
pub const general_offset = 24
pub const directory_offset = 152
pub const entry_size = 8

// A directory entry has the set's id in one byte, its size in three, and its signed offset in four.
// Ids start at 1, since an unused entry is zero.
pub fn entry_for(layout: Layout, set: RegisterSet) -> u64 {
  id_and_size = u64(Int(set) + 1 + 256 * layout.model.size_of(set))
  id_and_size | (u64(u32.wrap(layout.slot(set).start)) << 32)
}
