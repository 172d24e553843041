// A handler's access to a frame. Lost sets are in lost_sets.tests, and extreme floors in
// floors.tests.
import ./helpers { edited, model, new_stack, one_vector, task, write_vectors_entry }
import ./regframe { Receipt }

const interrupted = task(1, [:vector, :counter])

// Saves that task on a stack of 1024 bytes, so that its frame starts at 384.
fn interrupt() -> (List<u8>, Receipt) {
  var stack = new_stack(1024)
  receipt = regframe.save(interrupted, edit stack, 1024)
  (stack, receipt)
}

// Opening, reading and writing.

test "there's no frame at any other address" {
  (stack, receipt) = interrupt()
  for header in [Int.min_value(), -64, 641, 704, Int.max_value()] {
    expect Frame.open(model, stack, header) fails :outside_stack
  }

  for header in 0..receipt.header {
    expect Frame.open(model, stack, header) fails :misaligned | :bad_magic
  }
}

test "a handler reads registers where they lie, and an omitted set's as initial" {
  (stack, receipt) = interrupt()
  frame = Frame.open(model, stack, receipt.header)
  expect frame.start() == 384 and frame.end() == 1024
  expect frame.read_core(stack, :pc) == 0x1122_3344_5566_7701
  expect frame.read_core(stack, :general(15)) == 115
  expect frame.read(stack, :counter, 2) == interrupted.read(:counter, 2)
  expect frame.read(stack, :vector, 1) == interrupted.read(:vector, 1)
  expect frame.address_of(:vector, 1) == 400 and frame.address_of(:mask, 0) is none
  expect frame.read(stack, :mask, 7) == [0xff, 0xff] and frame.read(stack, :float, 0) == [0; 8]
}

test "a handler's edits are restored, and nothing else changes" {
  var (stack, receipt) = interrupt()
  frame = Frame.open(model, stack, receipt.header)
  frame.write_core(edit stack, :pc, 0x1004)
  frame.write_core(edit stack, :status, 0x030f)
  frame.write_core(edit stack, :general(0), 5)
  frame.write(edit stack, :counter, 3, "counter3")
  stack[try frame.address_of(:vector, 1)] = 'V'

  var expected = interrupted
  expected.pc = 0x1004
  expected.status = 0x030f
  expected.general[0] = 5
  expected.write(:counter, 3, "counter3")
  expected.edit_set(:vector)[16] = 'V'
  expect regframe.restore(receipt, stack) == expected
}

test "an omitted set can't be written" {
  var (stack, receipt) = interrupt()
  frame = Frame.open(model, stack, receipt.header)
  expect frame.write(edit stack, :mask, 0, [0, 0]) fails Omitted { set: :mask }
  expect stack == interrupt().0
}

// Adding a set.

test "a small set is added inside the header, with no room below the frame" {
  var (stack, receipt) = interrupt()
  var frame = Frame.open(model, stack, receipt.header)
  frame.add(edit stack, :mask, floor: frame.start())
  expect frame.start() == 384 and regframe.restore(receipt, stack) == interrupted

  frame.write(edit stack, :mask, 0, [1, 2])
  expect regframe.restore(receipt, stack) == edited(interrupted, :mask, 0, [1, 2])
}

test "a set that overflows is added below the frame, if the floor allows" {
  var (stack, receipt) = interrupt()
  var frame = Frame.open(model, stack, receipt.header)
  frame.add(edit stack, :float, floor: 384)
  before = stack
  expect frame.add(edit stack, :matrix, floor: 321) fails NoRoom { missing: 1 }
  expect stack == before and not frame.has(:matrix)

  frame.add(edit stack, :matrix, floor: 320)
  expect frame.start() == 320 and stack[..320] == before[..320]
  expect frame.address_of(:vector, 1) == 400 and regframe.restore(receipt, stack) == interrupted
}

test "a set that fills the spare area exactly is added, whatever the floor" {
  var stack = new_stack(384)
  receipt = regframe.save(task(1), edit stack, 384)
  var frame = Frame.open(model, stack, receipt.header)
  frame.add(edit stack, :matrix, floor: 5000)
  frame.add(edit stack, :float, floor: 5000)
  expect frame.address_of(:matrix, 0) == 320 and frame.address_of(:float, 0) == 192
  expect frame.add(edit stack, :mask, floor: 0) fails NoRoom { missing: 16 }
}

test "adding a set that's there keeps its values" {
  var (stack, receipt) = interrupt()
  var frame = Frame.open(model, stack, receipt.header)
  frame.add(edit stack, :vector, floor: each(0, 5000))
  expect stack == interrupt().0
}

test "a frame that's opened with its receipt is added to and edited like any other" {
  var stack = new_stack(), expected = one_vector
  receipt = regframe.save(expected, edit stack, 2048)
  var frame = regframe.open(receipt, stack)
  before = stack
  frame.add(edit stack, :vector, floor: 0)
  expect stack == before

  frame.add(edit stack, :matrix, floor: 0)
  expect frame.address_of(:matrix, 0) == 1984
  frame.write(edit stack, :matrix, 7, [1, 2, 3, 4, 5, 6, 7, 8])
  expected.write(:matrix, 7, [1, 2, 3, 4, 5, 6, 7, 8])
  expect regframe.restore(receipt, stack) == expected
}

test "adding a set leaves the receipt good, and the set is omitted again if it's still initial" {
  var stack = new_stack()
  receipt = regframe.save(task(1), edit stack, 2048)
  var frame = regframe.open(receipt, stack)
  frame.add(edit stack, :vector, floor: 0)
  expect frame.start() == 1408 and receipt.start == 1664

  restored = regframe.restore(receipt, stack)
  expect restored == task(1) and regframe.restore(receipt, stack) == restored
  expect regframe.save(restored, edit stack, 2048).start == 1664
}

test "max_frame_size has room for sets added in any order" (
  any_model: Model,
  sets: [RegisterSet],
  slack: u8,
) {
  var stack = new_stack(regframe.max_frame_size(any_model) + slack)
  receipt = regframe.save(task(1, on: any_model), edit stack, stack.size)
  var frame = Frame.open(any_model, stack, receipt.header)
  for set in (sets.list() + RegisterSet.all.list()).filter(set => any_model.has(set)) {
    frame.add(edit stack, set, floor: slack)
  }

  expect regframe.restore(receipt, stack) == task(1, on: any_model)
}

// Several Frames on one frame.

test "two handlers that opened the same frame keep each other's sets" {
  var (stack, receipt) = interrupt()
  var first = Frame.open(model, stack, receipt.header)
  var second = Frame.open(model, stack, receipt.header)
  first.add(edit stack, :mask, floor: 0)
  first.write(edit stack, :mask, 0, [1, 2])
  second.add(edit stack, each(:float, :mask), floor: 0)
  expect second.read(stack, :mask, 0) == [1, 2]
  expect regframe.restore(receipt, stack).read(:mask, 0) == [1, 2]
}

test "a handler reads a set that was added through another Frame" {
  var (stack, receipt) = interrupt()
  var first = Frame.open(model, stack, receipt.header)
  second = Frame.open(model, stack, receipt.header)

  // With the matrix added first, the floats go in the overflow area and not in the header.
  if each(false, true) { first.add(edit stack, :matrix, floor: 0) }
  first.add(edit stack, :float, floor: 0)
  first.write(edit stack, :float, 0, "float #0")
  expect regframe.restore(receipt, stack).read(:float, 0) == "float #0".bytes
  expect second.read(stack, :float, 0) == "float #0".bytes
  expect second.read(stack, :mask, 0) == [0xff, 0xff]
}

test "a handler writes to a set that was added through another Frame" {
  var (stack, receipt) = interrupt()
  var first = Frame.open(model, stack, receipt.header)
  second = Frame.open(model, stack, receipt.header)
  if each(false, true) { first.add(edit stack, :matrix, floor: 0) }
  first.add(edit stack, :float, floor: 0)
  second.write(edit stack, :float, 15, "float 15")
  expect second.write(edit stack, :mask, 0, [1, 2]) fails Omitted { set: :mask }

  expect regframe.restore(receipt, stack) == edited(interrupted, :float, 15, "float 15")
}

test "a write through one Frame leaves alone a set that was added through another" {
  var (stack, receipt) = interrupt()
  var first = Frame.open(model, stack, receipt.header)
  second = Frame.open(model, stack, receipt.header)
  first.add(edit stack, :mask, floor: 0)
  first.write(edit stack, :mask, 7, [1, 2])
  second.write(edit stack, :counter, 0, "counter0")  // This is just above the last mask.
  second.write_core(edit stack, :general(15), 5)     // This is just below the directory.

  var expected = interrupted
  expected.write(:mask, 7, [1, 2])
  expected.write(:counter, 0, "counter0")
  expected.general[15] = 5
  expect regframe.restore(receipt, stack) == expected
}

test "a Frame learns where another's set is by adding it too, whatever the floor" {
  var stack = new_stack()
  receipt = regframe.save(task(1), edit stack, 2048)
  var first = regframe.open(receipt, stack), second = regframe.open(receipt, stack)
  first.add(edit stack, :vector, floor: 0)
  first.write(edit stack, :vector, 1, "sixteen bytes...")
  expect second.read(stack, :vector, 1) == "sixteen bytes...".bytes
  expect second.address_of(:vector, 1) is none

  before = stack
  second.add(edit stack, :vector, floor: 2048)
  expect stack == before and second.start() == 1408 and second.address_of(:vector, 1) == 1424
  expect regframe.restore(receipt, stack) == one_vector
}

test "a nested frame has to go below an added set, which an earlier start doesn't allow for" {
  var stack = new_stack()
  receipt = regframe.save(interrupted, edit stack, 2048)
  var frame = Frame.open(model, stack, receipt.header)
  earlier = Frame.open(model, stack, receipt.header)
  frame.add(edit stack, :float, floor: 0)
  frame.add(edit stack, :matrix, floor: 0)
  expect earlier.start() == receipt.start and not earlier.has(:matrix)

  nested = edited(task(2), :counter, 3, "counter3")
  _ = regframe.save(nested, edit stack, top: Frame.open(model, stack, receipt.header).start())
  expect regframe.restore(receipt, stack) == interrupted

  // This one overwrites the matrix, and that can't be told from an edit, as README.md says.
  _ = regframe.save(nested, edit stack, top: earlier.start())
  expect regframe.restore(receipt, stack).read(:matrix, 7) == "counter3".bytes
}

// Damage.

test "nothing is added to a frame that was damaged after it was opened" {
  var (stack, receipt) = interrupt()
  var frame = Frame.open(model, stack, receipt.header)
  stack[receipt.header] = 0
  before = stack
  expect frame.add(edit stack, :mask, floor: 0) fails :bad_magic
  expect stack == before
}

test "a damaged entry for an added set isn't followed" {
  var (stack, receipt) = interrupt()
  frame = Frame.open(model, stack, receipt.header)

  // The third entry says that the floats are far above or below the stack, or cover the status.
  stack.store_le32(receipt.header + 168, 3 + 256 * 128)
  stack.store_le32(receipt.header + 172, each(u32(0x7fff_fff0), 0x8000_0000, 16))
  expect frame.read(stack, :float, 0) == [0; 8]
  before = stack
  expect frame.write(edit stack, :float, 0, "float #0") fails :misplaced_set(2)
  expect stack == before
  expect regframe.restore(receipt, stack) fails :misplaced_set(2)
}

// The receipt knows only the sets that were saved, so these go unnoticed. NOTES.md lists both.
test "damage to an added set's entry is restored if it leaves a well-formed frame" {
  twins = Model { has_counter: true, vector_width: 32 }  // Both small sets have 32 bytes.
  var stack = new_stack(384), expected = task(1, on: twins)
  receipt = regframe.save(expected, edit stack, 384)
  var frame = Frame.open(twins, stack, 0)
  frame.add(edit stack, :counter, floor: 0)

  // The counters become masks that are all zero, and then their entry is lost.
  stack[152] ^= 1
  expected.edit_set(:mask).fill(0)
  expect regframe.restore(receipt, stack) == expected
  stack.store_le64(152, 0)
  expect regframe.restore(receipt, stack) == task(1, on: twins)
}

// Restoring has no floor, as README.md says.
test "an entry that's written by hand takes its set from whatever lies below the frame" {
  var stack = new_stack(1024)
  receipt = regframe.save(task(1), edit stack, 1024)
  write_vectors_entry(edit stack, receipt.header)
  expect regframe.restore(receipt, stack).read(:vector, 0) == [0xaa; 16]
}
