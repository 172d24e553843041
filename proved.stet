// Laws that take several calls to state. This file has no "pub module" line, so the package's users
// can't import it.
import ./format
import ./regframe { Frame, Model, Receipt, RegisterSet, Registers }

// An unedited frame restores every register exactly, whatever the handler left in the live ones.
pub fn restores_exactly(task: Registers, edit live: Registers, edit stack: [u8], top: Int) -> Bool {
  require live.model == task.model

  claim result

  receipt = regframe.save(task, edit stack, top) catch _ { return true }
  restored = regframe.restore(receipt, stack) catch _ { return false }
  regframe.restore_into(edit live, receipt, stack) catch _ { return false }
  restored == task and live == task
}

// Adding a set, whether or not there's room, changes none of the registers that are restored.
pub fn adding_changes_no_register(
  receipt: Receipt,
  edit stack: [u8],
  set: RegisterSet,
  floor: Size,
) -> Bool {
  require receipt.model.has(set)

  claim result

  before = regframe.restore(receipt, stack) catch _ { return true }
  var frame = Frame.open(receipt.model, stack, receipt.header) catch _ { return false }
  prove frame.holds(stack, before)
  frame.add(edit stack, set, floor) catch _ {}
  prove frame.holds(stack, before)
  after = regframe.restore(receipt, stack) catch _ { return false }
  prove frame.holds(stack, after)
  after == before
}

// A handler that has a register's address can go on using it after any set is added.
pub fn adding_moves_no_register(
  model: Model,
  edit stack: [u8],
  header: Int,
  added: RegisterSet,
  floor: Size,
  set: RegisterSet,
  number: Size,
) -> Bool {
  require model.has(added), number < model.count_of(set)

  claim result

  var frame = Frame.open(model, stack, header) catch _ { return true }
  address = frame.address_of(set, number) else return true
  frame.add(edit stack, added, floor) catch _ {}
  reopened = Frame.open(model, stack, header) catch _ { return false }
  frame.address_of(set, number) == address and reopened.address_of(set, number) == address
}

// A handler reads the value that would be restored, and its write changes that register alone.
pub fn an_edit_is_restored(
  receipt: Receipt,
  edit stack: [u8],
  set: RegisterSet,
  number: Size,
  value: [u8],
) -> Bool {
  require number < receipt.model.count_of(set), value.size == receipt.model.width_of(set)

  claim result

  var expected = regframe.restore(receipt, stack) catch _ { return true }
  frame = Frame.open(receipt.model, stack, receipt.header) catch _ { return false }
  prove frame.holds(stack, expected)
  if frame.read(stack, set, number) != expected.read(set, number) { return false }
  frame.write(edit stack, set, number, value) catch _ { return not frame.has(set) }
  expected.write(set, number, value)
  prove frame.holds(stack, expected)
  after = regframe.restore(receipt, stack) catch _ { return false }
  prove frame.holds(stack, after)
  after == expected
}

// With `max_frame_size` bytes between the floor and the top, any task can be saved and any sets can
// then be added, in any order. Nothing outside those bytes is written.
pub fn max_frame_size_is_enough(
  task: Registers,
  edit stack: [u8],
  floor: Size,
  top: Int,
  sets: [RegisterSet],
) {
  require top <= stack.size, floor + regframe.max_frame_size(task.model) <= top

  claim succeeds
  claim format.differs_only_in(old stack, stack, floor, top)

  receipt = regframe.save(task, edit stack, top)
  var frame = Frame.open(task.model, stack, receipt.header)
  for set in sets {
    invariant frame.header == receipt.header and frame.model() == task.model and frame.is_on(stack)
    invariant format.differs_only_in(old stack, stack, floor, top)

    if task.model.has(set) { frame.add(edit stack, set, floor) }
  }
}
