// Saves an interrupted task's registers in a compact frame on its stack, and checks the frame
// before it's restored. README.md describes the processor and the format.

pub module

import ./format
import ./layout { Layout }
import ./processor
import ./registers

must not panic

pub type Model = processor.Model
pub type VectorWidth = processor.VectorWidth
pub type MatrixWidth = processor.MatrixWidth
pub type RegisterSet = processor.RegisterSet
pub type SetSize = processor.SetSize
pub type Width = processor.Width
pub type Registers = registers.Registers

// The bits of the status word that a handler can't change.
pub const privileged_mask: u64 = processor.privileged_mask

pub const header_size = layout.header_size

// What `restore` needs to know about a frame, and can't trust the frame to say. Keep it where the
// handler can't reach it.
pub data Receipt {
  model: Model,

  // Where the frame starts. The handler's own stack can begin here, or lower if it may add sets.
  start: Size,

  // Where the header starts, which is what the handler needs in order to open the frame.
  header: Size,

  // The task's status when it was interrupted.
  status: u64,
}

// The stack is short of space by this many bytes.
pub data NoRoom { missing: Size }

NoRoom is Shown {
  fn text(self) -> Text { "the stack is {@missing} bytes too small" }
}

// The top of the stack isn't inside the memory that was given.
pub data OutsideStack { top: Int }

OutsideStack is Shown {
  fn text(self) -> Text { "address {@top} is outside the stack" }
}

// Writes a frame just below `top`, with only the sets that are in use. An address is an index into
// `stack`, so for the frame to be aligned in memory, `stack` has to start at a multiple of 64.
pub fn save(registers: Registers, edit stack: [u8], top: Int) -> Receipt
    fails NoRoom | OutsideStack {
  claim never allocates

  if top < 0 or top > stack.size { fail OutsideStack { top } }
  var plan = Layout.new(registers.model)
  for set in RegisterSet.all {
    if registers.is_in_use(set) { plan.place(set) }
  }

  header = layout.align_down(top - header_size, layout.header_alignment)
  start = header + plan.overflow_start
  if start < 0 { fail NoRoom { missing: -start } }

  write_header(registers, plan, edit stack[header..header + header_size])
  for set in RegisterSet.all {
    if not plan.has(set) { continue }
    slot = plan.slot(set)
    stack[header + slot.start..header + slot.end].copy_from(registers.bank(set))
  }

  Receipt { model: registers.model, start, header, status: registers.status }
}

fn write_header(registers: Registers, plan: Layout, edit header: [u8]) {
  require header.size == header_size

  header.store_le32(0, format.magic)
  header.store_le32(format.overflow_size_offset, u32(-plan.overflow_start))
  header.store_le64(format.pc_offset, registers.pc)
  header.store_le64(format.status_offset, registers.status)
  for number, value in registers.general {
    header.store_le64(format.general_offset + 8 * number, value)
  }

  header[format.directory_offset..].fill(0)
  var entry = format.directory_offset
  for set in RegisterSet.all {
    if not plan.has(set) { continue }
    header.store_le64(entry, format.entry_for(plan, set))
    entry += format.entry_size
  }
}
