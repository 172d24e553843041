// The bytes of a frame's header. Numbers are little-endian.
//
//   offset  size
//        0     4  "FRAM"
//        4     4  the size of the overflow area, which ends where the header starts
//        8     8  pc
//       16     8  status
//       24   128  the general registers
//      152    40  the directory, with an entry for each set in the order that they were placed
//      192   192  the spare area
//
// The older header is the same, but for zeros in place of the overflow's size, the directory and
// the spare area. Whatever is unused is still zero.

import ./layout { Layout, header_alignment, header_size, spare_offset }
import ./processor { Model, RegisterSet, set_count }
import ./runs

must not panic

pub const magic: u32 = 0x4d41_5246
pub const overflow_size_offset = 4
pub const pc_offset = 8
pub const status_offset = 16
pub const general_offset = 24
pub const directory_offset = 152
pub const entry_size = 8

// A directory entry has the set's id in one byte, its size in three, and its signed offset in four.
// Ids start at 1, since an unused entry is zero.
pub fn entry_for(layout: Layout, set: RegisterSet) -> u64 {
  id_and_size = u64(Int(set) + 1 + 256 * layout.model.size_of(set))
  id_and_size | (u64(u32.wrap(layout.slot(set).start)) << 32)
}

// Why some bytes aren't a frame. Directory entries are numbered from 0.
pub type Malformed =
  | outside_stack
  | misaligned
  | bad_magic
  | unknown_set(Size)
  | repeated_set(Size)
  | misplaced_set(Size)
  | wrong_overflow_size
  | stray_bytes

Malformed is Shown {
  fn text(self) -> Text {
    match self {
      :outside_stack => "the frame isn't all inside the stack"
      :misaligned => "the frame's header isn't aligned"
      :bad_magic => "there's no frame's header at that address"
      :unknown_set(entry) => "directory entry {entry} names a set that this model doesn't have"
      :repeated_set(entry) => "directory entry {entry} repeats a set"
      :misplaced_set(entry) => "directory entry {entry} has the wrong size or offset"
      :wrong_overflow_size => "the overflow area's size doesn't match the directory"
      :stray_bytes => "an unused part of the frame isn't zero"
    }
  }
}

// Checks each byte of a frame that isn't a register's, and returns the frame's layout. No size or
// offset in the frame is trusted. The sets are placed again in the directory's order, and the frame
// has to agree, so they can't overlap each other or the header's fields.
pub fn check_frame(model: Model, stack: [u8], header: Int) -> Layout fails Malformed {
  claim if succeeds {
    result.model == model
      and 0 <= header + result.overflow_start
      and header + header_size <= stack.size
  }

  if header < 0 or header > stack.size - header_size { fail :outside_stack }
  if header % header_alignment != 0 { fail :misaligned }
  fields = stack[header..header + header_size]
  if fields.load_le32(0) != magic { fail :bad_magic }

  var plan = Layout.new(model)
  for number in 0..set_count {
    invariant plan.model == model and 0 <= header + plan.overflow_start

    entry = fields.load_le64(directory_offset + entry_size * number)
    if entry == 0 { continue }
    if number != plan.count { fail :stray_bytes }
    set = RegisterSet.all.get(Int(entry & 0xff) - 1) else fail :unknown_set(number)
    if not model.has(set) { fail :unknown_set(number) }
    if plan.has(set) { fail :repeated_set(number) }
    plan.place(set)
    if entry != entry_for(plan, set) { fail :misplaced_set(number) }

    slot = plan.slot(set)
    if header + slot.start < 0 { fail :outside_stack }
    check_unused(stack[header + slot.end..header + slot.padded_end])
  }

  if fields.load_le32(overflow_size_offset) != -plan.overflow_start { fail :wrong_overflow_size }
  check_unused(fields[spare_offset..plan.spare_start])
  plan
}

// If stray bytes were let by, a frame that had lost an entry would silently reset that set.
fn check_unused(bytes: [u8]) fails Malformed {
  if not runs.is_run_of(bytes, 0) { fail :stray_bytes }
}
