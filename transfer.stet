// Copies registers to and from a frame whose place and layout are already known to be sound.
//
// Callers always meet the conditions in these claims, such as `is_ready`. Don't turn them into
// `proved require` lines, since one that calls a function would stop a kernel that must not panic
// from being released. See "Changing the package" in README.md.

import ./format
import ./layout { Layout, header_size }
import ./processor { RegisterSet }
import ./registers { Registers }

must not panic

// Lays out a frame with the sets that are in use.
pub fn layout_for(registers: Registers) -> Layout {
  claim result.model == registers.model and result.is_unpadded()

  // A set is omitted exactly when it holds its initial state.
  claim has_sets_in_use(result, registers)

  var plan = Layout.new(registers.model)
  for position, set in RegisterSet.all {
    invariant plan.model == registers.model and plan.is_unpadded()

    // There's no padding because the two sets that are aligned to 64 bytes come first.
    invariant position > 2 or (plan.spare_start % 64 == 0 and plan.overflow_start % 64 == 0)

    if registers.is_in_use(set) { plan.place(set) }
  }

  plan
}

// Writes all of the frame that isn't a register.
pub fn write_directory(edit stack: [u8], header: Int, plan: Layout) {
  proved require 0 <= header + plan.overflow_start, header + header_size <= stack.size
  proved require header % 64 == 0

  claim if plan.is_unpadded() { format.is_frame(stack, header, plan) }
  claim format.differs_only_in(old stack, stack, header, header + header_size)

  stack.store_le32(header, format.magic)
  stack.store_le32(header + format.overflow_size_offset, u32(-plan.overflow_start))
  stack[header + format.directory_offset..header + header_size].fill(0)
  for position, set in RegisterSet.all {
    invariant format.is_zero(
      stack,
      header + format.directory_offset + 8 * plan.count,
      header + header_size,
    )
    invariant every done: RegisterSet {
      if plan.is_unpadded() and Int(done) < position { format.is_listed(stack, header, plan, done) }
    }

    if not plan.has(set) { continue }
    stack.store_le64(
      header + format.directory_offset + format.entry_size * plan.slot(set).entry,
      format.entry_for(plan, set),
    )
  }
}

pub fn write_core(edit stack: [u8], header: Int, registers: Registers) {
  proved require 0 <= header, header + header_size <= stack.size

  claim format.holds_core(stack, header, registers)
  claim format.differs_only_in(
    old stack,
    stack,
    header + format.pc_offset,
    header + format.directory_offset,
  )

  stack.store_le64(header + format.pc_offset, registers.pc)
  stack.store_le64(header + format.status_offset, registers.status)
  for number, value in registers.general {
    stack.store_le64(header + format.general_offset + 8 * number, value)
  }
}

pub fn write_sets(edit stack: [u8], header: Int, plan: Layout, registers: Registers) {
  proved require 0 <= header + plan.overflow_start, header + header_size <= stack.size
  proved require plan.model == registers.model

  // This can't be a `proved require`, as the top of this file explains.
  spec is_ready = format.is_frame(old stack, header, plan)
    and format.holds_core(old stack, header, registers)
    and has_sets_in_use(plan, registers)

  claim if is_ready {
    format.is_frame(stack, header, plan) and format.holds(stack, header, plan, registers)
  }

  claim format.differs_only_in(old stack, stack, header + plan.overflow_start, header + header_size)

  for position, set in RegisterSet.all {
    invariant format.differs_only_in(
      old stack,
      stack,
      header + plan.overflow_start,
      header + header_size,
    )
    invariant if is_ready {
      format.is_frame(stack, header, plan) and format.holds_core(stack, header, registers)
    }

    invariant every done: RegisterSet {
      if is_ready and Int(done) < position {
        format.holds_set(stack, header, plan, registers, done)
      }
    }

    if not plan.has(set) { continue }
    start = header + plan.slot(set).start

    // The bank is full if `is_ready` holds, but the guards can't assume that, so this goes by its
    // size.
    bank = registers.bank(set)
    stack[start..start + bank.size].copy_from(bank)
  }
}

pub fn read_core(edit target: Registers, stack: [u8], header: Int) {
  proved require 0 <= header, header + header_size <= stack.size

  claim target.model == old target.model and format.holds_core(stack, header, target)

  target.pc = stack.load_le64(header + format.pc_offset)
  target.status = stack.load_le64(header + format.status_offset)
  for number in 0..processor.general_count {
    target.general[number] = stack.load_le64(header + format.general_offset + 8 * number)
  }
}

// This is inline because restoring is measurably slower if it has to make the call.
pub inline fn read_sets(edit target: Registers, stack: [u8], header: Int, plan: Layout) {
  proved require 0 <= header + plan.overflow_start, header + header_size <= stack.size
  proved require target.model == plan.model

  claim if format.holds_core(stack, header, old target) {
    format.holds(stack, header, plan, target)
  }

  for position, set in RegisterSet.all {
    invariant target.model == plan.model and target.has_same_core(old target)
    invariant every done: RegisterSet {
      if Int(done) < position { format.holds_set(stack, header, plan, target, done) }
    }

    slot = plan.slot(set)
    if plan.has(set) {
      target.load(set, stack[header + slot.start..header + slot.end])
    } else {
      target.reset(set)
    }
  }
}

// The rest of this file is only for claims.

// Whether a layout has just the sets that don't hold their initial state.
pub spec fn has_sets_in_use(plan: Layout, registers: Registers) -> Bool {
  every set: RegisterSet { plan.has(set) == not registers.is_initial(set) }
}
