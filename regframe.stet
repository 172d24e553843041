// Saves an interrupted task's registers in a compact frame on its stack, and checks the frame
// before it's restored. README.md describes the processor and the format.

pub module

import ./format
import ./frame
import ./layout { Layout }
import ./processor
import ./registers

must not panic

pub type Model = processor.Model
pub type VectorWidth = processor.VectorWidth
pub type MatrixWidth = processor.MatrixWidth
pub type RegisterSet = processor.RegisterSet
pub type SetSize = processor.SetSize
pub type Width = processor.Width
pub type Registers = registers.Registers
pub type Malformed = format.Malformed
pub type Frame = frame.Frame
pub type CoreRegister = frame.CoreRegister
pub type GeneralNumber = frame.GeneralNumber
pub type NoRoom = frame.NoRoom
pub type Omitted = frame.Omitted

// The bits of the status word that a handler can't change.
pub const privileged_mask: u64 = processor.privileged_mask

pub const header_size = layout.header_size

// What `restore` needs to know about a frame, and can't trust the frame to say. Keep it where the
// handler can't reach it.
pub data Receipt {
  model: Model,

  // Where the frame started when it was saved. The handler's own stack can begin here, or lower if
  // it may add sets.
  start: Size,

  // Where the header starts, which is what the handler needs in order to open the frame.
  header: Size,

  // The task's status when it was interrupted.
  status: u64,
}

// The top of the stack isn't inside the memory that was given.
pub data OutsideStack { top: Int }

OutsideStack is Shown {
  fn text(self) -> Text { "address {@top} is outside the stack" }
}

// The frame's status differs from the task's in these privileged bits.
pub data PrivilegedChange { bits: u64 }

PrivilegedChange is Shown {
  fn text(self) -> Text {
    "the frame changes privileged bits 0x{@bits.hex(1)} of the status"
  }
}

// A stack with this many bytes below its top has room for any frame on this model, whichever sets
// are saved or added.
pub fn max_frame_size(model: Model) -> Int {
  var size = header_size + layout.header_alignment - 1
  for set in RegisterSet.all { size += model.size_of(set).round_up(layout.header_alignment) }
  size
}

// Writes a frame just below `top`, with only the sets that are in use. An address is an index into
// `stack`, so for the frame to be aligned in memory, `stack` has to start at a multiple of 64.
pub fn save(registers: Registers, edit stack: [u8], top: Int) -> Receipt
    fails NoRoom | OutsideStack {
  claim never allocates

  // It writes a frame that's well formed and holds the registers, and it writes nowhere else.
  spec planned = layout_for(registers)

  claim succeeds == (header_size + (-planned.overflow_start).round_up(64) <= top <= stack.size)
  claim if fails { stack == old stack }
  claim if succeeds {
    result.model == registers.model
      and result.status == registers.status
      and result.start == result.header + planned.overflow_start
      and top - 64 < result.header + header_size <= top
      and format.is_frame(stack, result.header, planned)
      and format.holds(stack, result.header, planned, registers)
      and format.differs_only_in(old stack, stack, result.start, result.header + header_size)
  }

  if top < 0 or top > stack.size { fail OutsideStack { top } }
  plan = layout_for(registers)
  header = layout.align_down(top - header_size, layout.header_alignment)
  start = header + plan.overflow_start
  if start < 0 { fail NoRoom { missing: -start } }

  write_directory(edit stack, header, plan)
  write_core(edit stack, header, registers)
  write_sets(edit stack, header, plan, registers)
  Receipt { model: registers.model, start, header, status: registers.status }
}

fn layout_for(registers: Registers) -> Layout {
  claim result.model == registers.model and result.is_unpadded()

  // A set is omitted exactly when it holds its initial state.
  claim every set: RegisterSet { result.has(set) == not registers.is_initial(set) }

  var plan = Layout.new(registers.model)
  for position, set in RegisterSet.all {
    invariant plan.model == registers.model and plan.is_unpadded()
    invariant position > 2 or (plan.spare_start % 64 == 0 and plan.overflow_start % 64 == 0)
    invariant every other: RegisterSet {
      plan.has(other) == (Int(other) < position and not registers.is_initial(other))
    }

    if registers.is_in_use(set) { plan.place(set) }
  }

  plan
}

// Writes all of the frame that isn't a register.
fn write_directory(edit stack: [u8], header: Int, plan: Layout) {
  proved require 0 <= header + plan.overflow_start, header + header_size <= stack.size
  proved require header % 64 == 0, plan.is_unpadded()

  claim format.is_frame(stack, header, plan)
  claim format.differs_only_in(old stack, stack, header, header + header_size)

  stack.store_le32(header, format.magic)
  stack.store_le32(header + format.overflow_size_offset, u32(-plan.overflow_start))
  stack[header + format.directory_offset..header + header_size].fill(0)
  for position, set in RegisterSet.all {
    invariant format.differs_only_in(old stack, stack, header, header + header_size)
    invariant stack.load_le32(header) == format.magic
    invariant stack.load_le32(header + format.overflow_size_offset) == -plan.overflow_start
    invariant format.is_zero(
      stack,
      header + format.directory_offset + 8 * plan.count,
      header + header_size,
    )
    invariant every done: RegisterSet {
      if Int(done) < position { format.is_listed(stack, header, plan, done) }
    }

    if not plan.has(set) { continue }
    stack.store_le64(
      header + format.directory_offset + format.entry_size * plan.slot(set).entry,
      format.entry_for(plan, set),
    )
  }
}

fn write_core(edit stack: [u8], header: Int, registers: Registers) {
  proved require 0 <= header, header + header_size <= stack.size

  claim format.holds_core(stack, header, registers)
  claim format.differs_only_in(
    old stack,
    stack,
    header + format.pc_offset,
    header + format.directory_offset,
  )

  stack.store_le64(header + format.pc_offset, registers.pc)
  stack.store_le64(header + format.status_offset, registers.status)
  for number, value in registers.general {
    stack.store_le64(header + format.general_offset + 8 * number, value)
  }
}

fn write_sets(edit stack: [u8], header: Int, plan: Layout, registers: Registers) {
  proved require format.is_frame(stack, header, plan), format.holds_core(stack, header, registers)
  proved require plan.model == registers.model
  proved require every set: RegisterSet { plan.has(set) == not registers.is_initial(set) }

  claim format.is_frame(stack, header, plan) and format.holds(stack, header, plan, registers)
  claim format.differs_only_in(old stack, stack, header + plan.overflow_start, header + header_size)

  for position, set in RegisterSet.all {
    invariant format.differs_only_in(
      old stack,
      stack,
      header + plan.overflow_start,
      header + header_size,
    )
    invariant format.is_frame(stack, header, plan) and format.holds_core(stack, header, registers)
    invariant every done: RegisterSet {
      if Int(done) < position { format.holds_set(stack, header, plan, registers, done) }
    }

    if not plan.has(set) { continue }
    slot = plan.slot(set)
    stack[header + slot.start..header + slot.end].copy_from(registers.bank(set))
  }
}

// Checks the whole frame, and returns the registers that the task resumes with.
pub fn restore(receipt: Receipt, stack: [u8]) -> Registers fails Malformed | PrivilegedChange {
  claim succeeds == is_acceptable(receipt, stack)
  claim if succeeds { is_restored(result, receipt, stack) }
  claim if succeeds { result.status >> 8 == receipt.status >> 8 }

  var restored = Registers.new(receipt.model)
  restore_into(edit restored, receipt, stack)
  restored
}

// Does the same in place. It allocates only for a set that `target` has never held, so it's faster.
// If the frame is refused, `target` is left as it was.
pub fn restore_into(edit target: Registers, receipt: Receipt, stack: [u8])
    fails Malformed | PrivilegedChange {
  require target.model == receipt.model

  claim succeeds == is_acceptable(receipt, stack)
  claim if succeeds { is_restored(target, receipt, stack) } else { identical(target, old target) }
  claim if succeeds { target.status >> 8 == receipt.status >> 8 }

  header = receipt.header
  plan = format.check_frame(receipt.model, stack, header)
  changed = (stack.load_le64(header + format.status_offset) ^ receipt.status) & privileged_mask
  if changed != 0 { fail PrivilegedChange { bits: changed } }

  read_core(edit target, stack, header)
  read_sets(edit target, stack, header, plan)
}

fn read_core(edit target: Registers, stack: [u8], header: Int) {
  proved require 0 <= header, header + header_size <= stack.size

  claim target.model == old target.model and format.holds_core(stack, header, target)

  target.pc = stack.load_le64(header + format.pc_offset)
  target.status = stack.load_le64(header + format.status_offset)
  for number in 0..processor.general_count {
    target.general[number] = stack.load_le64(header + format.general_offset + 8 * number)
  }
}

fn read_sets(edit target: Registers, stack: [u8], header: Int, plan: Layout) {
  proved require 0 <= header + plan.overflow_start, header + header_size <= stack.size
  proved require target.model == plan.model, format.holds_core(stack, header, target)

  claim format.holds(stack, header, plan, target)

  for position, set in RegisterSet.all {
    invariant target.model == plan.model and format.holds_core(stack, header, target)
    invariant every done: RegisterSet {
      if Int(done) < position { format.holds_set(stack, header, plan, target, done) }
    }

    slot = plan.slot(set)
    if plan.has(set) {
      target.load(set, stack[header + slot.start..header + slot.end])
    } else {
      target.reset(set)
    }
  }
}

// The rest of this file is only for claims.

// Whether the frame is well formed, and has the privileged bits that the task had.
spec fn is_acceptable(receipt: Receipt, stack: [u8]) -> Bool {
  any plan: Layout {
    plan.model == receipt.model
      and format.is_frame(stack, receipt.header, plan)
      and stack.load_le64(receipt.header + format.status_offset) >> 8 == receipt.status >> 8
  }
}

// Whether these are the registers that the frame holds.
spec fn is_restored(task: Registers, receipt: Receipt, stack: [u8]) -> Bool {
  every plan: Layout {
    if plan.model == receipt.model and format.is_frame(stack, receipt.header, plan) {
      format.holds(stack, receipt.header, plan, task)
    }
  }
}
