// A receipt, and the steps that write and restore its frame. The package's calls and a nest's are
// both made of these.

import ./format { Malformed }
import ./frame { Frame }
import ./layout { Layout, Offsets, header_size }
import ./processor { Model, privileged_mask }
import ./registers { Registers }
import ./transfer

must not panic

// What `open` and `restore` need to know about a frame, and can't trust the frame to say. Keep it
// where the handler can't reach it.
pub data Receipt {
  model: Model,

  // Where the frame started when it was saved. The handler's own stack, or a nested frame, can
  // begin here if no set will be added. Otherwise it has to begin at the floor that `add` is given.
  start: Size,

  // Where the header starts, which is what an older handler is given.
  header: Size,

  // The task's status when it was interrupted.
  status: u64,

  // Where each set was saved, counting from the header. They're in the order of `RegisterSet.all`,
  // with 0 for one that was omitted.
  offsets: Offsets,
}

// The frame's status differs from the task's in these privileged bits.
pub data PrivilegedChange { bits: u64 }

PrivilegedChange is Shown {
  fn text(self) -> Text {
    "the frame changes privileged bits 0x{@bits.hex(1)} of the status"
  }
}

// Writes a frame whose layout and place have been chosen, and are known to fit.
pub inline fn write_frame(
  registers: Registers,
  plan: Layout,
  edit stack: [u8],
  header: Int,
) -> Receipt {
  proved require 0 <= header + plan.overflow_start, header + header_size <= stack.size
  proved require header % 64 == 0, plan.model == registers.model

  // Callers always meet this condition, but a `proved require` that calls a function would stop a
  // kernel that must not panic from being released. See "Changing the package" in README.md.
  claim if plan.is_unpadded() and transfer.has_sets_in_use(plan, registers) {
    format.is_frame(stack, header, plan) and format.holds(stack, header, plan, registers)
  }

  claim format.differs_only_in(old stack, stack, header + plan.overflow_start, header + header_size)

  start = header + plan.overflow_start
  transfer.write_directory(edit stack, header, plan)
  transfer.write_core(edit stack, header, registers)
  transfer.write_sets(edit stack, header, plan, registers)
  Receipt {
    model: registers.model,
    start,
    header,
    status: registers.status,
    offsets: plan.offsets(),
  }
}

// Checks the frame, and gives a Frame that knows which sets were saved.
internal inline fn Receipt.open(self, stack: [u8]) -> Frame fails Malformed {
  Frame.open_saved(@model, stack, @header, @offsets)
}

// The first step of restoring. It checks that the frame is well formed and still has the sets that
// were saved, and returns its layout.
internal inline fn Receipt.check_intact(self, stack: [u8]) -> Layout fails Malformed {
  claim succeeds == is_intact(self, stack)
  claim if succeeds {
    result.model == @model and format.is_frame(stack, @header, result) and result.keeps(@offsets)
  }

  // A frame has only one layout.
  claim every other: Layout {
    if succeeds and other.model == @model and format.is_frame(stack, @header, other) {
      other == result
    }
  }

  plan = format.check_frame(@model, stack, @header)
  format.check_saved_sets(plan, @offsets)
  plan
}

// The second step, given the layout that the first returned. It copies the frame's registers to
// `target`, unless a privileged bit has changed.
internal inline fn Receipt.resume(self, edit target: Registers, stack: [u8], plan: Layout)
    fails PrivilegedChange {
  proved require 0 <= @header + plan.overflow_start, @header + header_size <= stack.size
  proved require target.model == plan.model

  claim succeeds == (stack.load_le64(@header + format.status_offset) >> 8 == @status >> 8)
  claim if succeeds {
    format.holds(stack, @header, plan, target)
  } else {
    identical(target, old target)
  }

  changed = (stack.load_le64(@header + format.status_offset) ^ @status) & privileged_mask
  if changed != 0 { fail PrivilegedChange { bits: changed } }

  transfer.read_core(edit target, stack, @header)
  transfer.read_sets(edit target, stack, @header, plan)
}

// The rest of this file is only for claims.

// Whether there's a frame where the receipt says, and it still has the sets that were saved.
pub spec fn is_intact(receipt: Receipt, stack: [u8]) -> Bool {
  any plan: Layout {
    plan.model == receipt.model
      and format.is_frame(stack, receipt.header, plan)
      and plan.keeps(receipt.offsets)
  }
}

// Whether the frame is intact, and has the privileged bits that the task had.
pub spec fn is_acceptable(receipt: Receipt, stack: [u8]) -> Bool {
  any plan: Layout {
    plan.model == receipt.model
      and format.is_frame(stack, receipt.header, plan)
      and plan.keeps(receipt.offsets)
      and stack.load_le64(receipt.header + format.status_offset) >> 8 == receipt.status >> 8
  }
}

// Whether these are the registers that the frame holds.
pub spec fn is_restored(task: Registers, receipt: Receipt, stack: [u8]) -> Bool {
  every plan: Layout {
    if plan.model == receipt.model and format.is_frame(stack, receipt.header, plan) {
      format.holds(stack, receipt.header, plan, task)
    }
  }
}
