// Saves an interrupted task's registers in a compact frame on its stack, and checks the frame
// before it's restored. README.md describes the processor and the format.
//
// This is the package's front. It names what's public, and none of the modules below imports it.

pub module

import ./format
import ./frame
import ./layout { Layout }
import ./nest
import ./processor
import ./receipts { is_acceptable, is_intact, is_restored }
import ./registers
import ./space
import ./transfer

must not panic

pub type Model = processor.Model
pub type VectorWidth = processor.VectorWidth
pub type MatrixWidth = processor.MatrixWidth
pub type RegisterSet = processor.RegisterSet
pub type SetSize = processor.SetSize
pub type Width = processor.Width
pub type Registers = registers.Registers
pub type Receipt = receipts.Receipt
pub type Offsets = layout.Offsets
pub type Malformed = format.Malformed
pub type PrivilegedChange = receipts.PrivilegedChange
pub type Frame = frame.Frame
pub type CoreRegister = frame.CoreRegister
pub type GeneralNumber = frame.GeneralNumber
pub type OutsideStack = space.OutsideStack
pub type NoRoom = space.NoRoom
pub type Omitted = frame.Omitted
pub type Nest = nest.Nest
pub type NestFull = nest.NestFull
pub type NestEmpty = nest.NestEmpty
pub type NoSuchLevel = nest.NoSuchLevel
pub type NoSuchDepth = nest.NoSuchDepth
pub type Overrun = nest.Overrun

// The bits of the status word that a handler can't change.
pub const privileged_mask: u64 = processor.privileged_mask

pub const header_size = layout.header_size

// A stack with this many bytes below its top has room for any frame on this model, whichever sets
// are saved or added.
pub fn max_frame_size(model: Model) -> Int {
  // Any frame fits, wherever the top lies between two multiples of 64.
  claim every plan: Layout {
    if plan.model == model { 63 + header_size - plan.overflow_start <= result }
  } by {
    layout.overflow_is_bounded(plan, plan.count)
  }

  // It asks for the header and the sets, and less than 64 bytes more for each.
  claim result <= header_size + 63 + RegisterSet.all.sum(set => model.size_of(set) + 63)

  var size = header_size + layout.header_alignment - 1
  for set in RegisterSet.all { size += model.size_of(set).round_up(layout.header_alignment) }
  size
}

// Writes a frame just below `top`, with only the sets that are in use. An address is an index into
// `stack`, so for the frame to be aligned in memory, `stack` has to start at a multiple of 64.
pub fn save(registers: Registers, edit stack: [u8], top: Int) -> Receipt
    fails NoRoom | OutsideStack {
  claim never allocates

  // It writes a frame that's well formed and holds the registers, and it writes nowhere else.
  spec planned = transfer.layout_for(registers)
  spec lowest_top = header_size + (-planned.overflow_start).round_up(64)

  claim succeeds == (lowest_top <= top <= stack.size)
  claim if fails { stack == old stack }
  claim if succeeds {
    result.model == registers.model
      and result.status == registers.status
      and (every set: RegisterSet { result.offsets[Int(set)] == planned.slot(set).start })
      and result.start == result.header + planned.overflow_start
      and top - 64 < result.header + header_size <= top
      and format.is_frame(stack, result.header, planned)
      and format.holds(stack, result.header, planned, registers)
      and format.differs_only_in(old stack, stack, result.start, result.header + header_size)
  }

  // A refusal gives its cause, and says exactly how much more room would be enough.
  claim if top < 0 or top > stack.size { fails OutsideStack(outside) and outside.top == top }
  claim if 0 <= top < lowest_top and top <= stack.size {
    fails NoRoom(short) and short.missing == lowest_top - top
  }

  header = space.header_below(top, stack)
  plan = transfer.layout_for(registers)

  // NoRoom says how much higher `top` has to be, so the bytes that aligning the header skipped
  // count toward that. They're fewer than 64, so they never make a frame fit.
  skipped = top - (header + header_size)
  space.check_fit(space.aligned_start(plan, header) + skipped, floor: 0)
  receipts.write_frame(registers, plan, edit stack, header)
}

// Checks a frame, for the kernel to hand to a handler. It's like `Frame.open`, but the Frame knows
// which sets were saved, so its `add` refuses one that has been lost, before or after this call.
pub fn open(receipt: Receipt, stack: [u8]) -> Frame fails Malformed {
  claim never allocates
  claim succeeds == any plan: Layout {
    plan.model == receipt.model and format.is_frame(stack, receipt.header, plan)
  }

  claim if succeeds {
    result.header == receipt.header
      and result.model() == receipt.model
      and result.saved == receipt.offsets
      and result.is_on(stack)
  }

  receipt.open(stack)
}

// Checks the whole frame, and returns the registers that the task resumes with.
pub fn restore(receipt: Receipt, stack: [u8]) -> Registers fails Malformed | PrivilegedChange {
  claim succeeds == is_acceptable(receipt, stack)
  claim if succeeds { is_restored(result, receipt, stack) }
  claim if succeeds { result.status >> 8 == receipt.status >> 8 }
  claim (fails Malformed(_)) == not is_intact(receipt, stack)

  var restored = Registers.new(receipt.model)
  restore_into(edit restored, receipt, stack)
  restored
}

// Does the same in place. It allocates only for a set that `target` has never held, so it's faster.
// If the frame is refused, `target` is left as it was.
pub fn restore_into(edit target: Registers, receipt: Receipt, stack: [u8])
    fails Malformed | PrivilegedChange {
  require target.model == receipt.model

  claim succeeds == is_acceptable(receipt, stack)
  claim if succeeds { is_restored(target, receipt, stack) } else { identical(target, old target) }
  claim if succeeds { target.status >> 8 == receipt.status >> 8 }
  claim (fails Malformed(_)) == not is_intact(receipt, stack)

  receipt.resume(edit target, stack, receipt.check_intact(stack))
}
