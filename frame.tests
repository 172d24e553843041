import ./regframe { Receipt, Registers }

const model = Model { has_float: true, has_counter: true, vector_width: 16, matrix_width: 8 }

// A task that uses its counters and its vectors.
fn new_task() -> Registers {
  var task = Registers.new(model)
  task.pc = 0x1000
  task.general[15] = 77
  task.write(:counter, 2, "counter2")
  task.write(:vector, 1, "vector number 1.")
  task
}

// Saves that task on a stack of 1024 bytes, so that its frame starts at 384.
fn interrupt() -> (List<u8>, Receipt) {
  var stack = List.filled(1024, u8(0xaa))
  receipt = regframe.save(new_task(), edit stack, 1024)
  (stack, receipt)
}

test "a handler reads registers where they lie, and an omitted set's as initial" {
  (stack, receipt) = interrupt()
  frame = Frame.open(model, stack, receipt.header)
  expect frame.start() == 384 and frame.end() == 1024
  expect frame.read_core(stack, :pc) == 0x1000 and frame.read_core(stack, :general(15)) == 77
  expect frame.read(stack, :counter, 2) == "counter2".bytes
  expect frame.read(stack, :vector, 1) == "vector number 1.".bytes
  expect frame.address_of(:vector, 1) == 400 and frame.address_of(:mask, 0) is none
  expect frame.read(stack, :mask, 7) == [0xff, 0xff] and frame.read(stack, :float, 0) == [0; 8]
}

test "a handler's edits are restored, and nothing else changes" {
  var (stack, receipt) = interrupt()
  frame = Frame.open(model, stack, receipt.header)
  frame.write_core(edit stack, :pc, 0x1004)
  frame.write_core(edit stack, :status, 0x0f)
  frame.write_core(edit stack, :general(0), 5)
  frame.write(edit stack, :counter, 3, "counter3")
  stack[try frame.address_of(:vector, 1)] = 'V'

  var expected = new_task()
  expected.pc = 0x1004
  expected.status = 0x0f
  expected.general[0] = 5
  expected.write(:counter, 3, "counter3")
  expected.write(:vector, 1, "Vector number 1.")
  expect regframe.restore(receipt, stack) == expected
}

test "an omitted set can't be written" {
  var (stack, receipt) = interrupt()
  frame = Frame.open(model, stack, receipt.header)
  expect frame.write(edit stack, :mask, 0, [0, 0]) fails Omitted { set: :mask }
  expect stack == interrupt().0
}

test "there's no frame at any other address" {
  (stack, receipt) = interrupt()
  for header in [Int.min_value(), -64, 641, 704, Int.max_value()] {
    expect Frame.open(model, stack, header) fails :outside_stack
  }

  for header in 0..receipt.header {
    expect Frame.open(model, stack, header) fails :misaligned | :bad_magic
  }
}

test "a small set is added inside the header, with no room below the frame" {
  var (stack, receipt) = interrupt()
  var frame = Frame.open(model, stack, receipt.header)
  frame.add(edit stack, :mask, floor: frame.start())
  expect frame.start() == 384 and regframe.restore(receipt, stack) == new_task()

  frame.write(edit stack, :mask, 0, [1, 2])
  var expected = new_task()
  expected.write(:mask, 0, [1, 2])
  expect regframe.restore(receipt, stack) == expected
}

test "a set that overflows is added below the frame, if the floor allows" {
  var (stack, receipt) = interrupt()
  var frame = Frame.open(model, stack, receipt.header)
  frame.add(edit stack, :float, floor: 384)
  before = stack
  expect frame.add(edit stack, :matrix, floor: 321) fails NoRoom { missing: 1 }
  expect stack == before and not frame.has(:matrix)

  frame.add(edit stack, :matrix, floor: 320)
  expect frame.start() == 320 and stack[..320] == before[..320]
  expect frame.address_of(:vector, 1) == 400 and regframe.restore(receipt, stack) == new_task()
}

test "a set that fills the spare area exactly is added, whatever the floor" {
  var stack = List.filled(384, u8(0xaa))
  receipt = regframe.save(Registers.new(model), edit stack, 384)
  var frame = Frame.open(model, stack, receipt.header)
  frame.add(edit stack, :matrix, floor: 5000)
  frame.add(edit stack, :float, floor: 5000)
  expect frame.address_of(:matrix, 0) == 320 and frame.address_of(:float, 0) == 192
  expect frame.add(edit stack, :mask, floor: 0) fails NoRoom { missing: 16 }
}

test "adding a set that's there keeps its values" {
  var (stack, receipt) = interrupt()
  var frame = Frame.open(model, stack, receipt.header)
  frame.add(edit stack, :vector, floor: each(0, 5000))
  expect stack == interrupt().0
}

test "two handlers that opened the same frame keep each other's sets" {
  var (stack, receipt) = interrupt()
  var first = Frame.open(model, stack, receipt.header)
  var second = Frame.open(model, stack, receipt.header)
  first.add(edit stack, :mask, floor: 0)
  first.write(edit stack, :mask, 0, [1, 2])
  second.add(edit stack, each(:float, :mask), floor: 0)
  expect second.read(stack, :mask, 0) == [1, 2]
  expect regframe.restore(receipt, stack).read(:mask, 0) == [1, 2]
}

test "a nested frame has to go below an added set, which an earlier start doesn't allow for" {
  var stack = List.filled(2048, u8(0xaa))
  receipt = regframe.save(new_task(), edit stack, 2048)
  var frame = Frame.open(model, stack, receipt.header)
  earlier = Frame.open(model, stack, receipt.header)
  frame.add(edit stack, :float, floor: 0)
  frame.add(edit stack, :matrix, floor: 0)
  expect earlier.start() == receipt.start and not earlier.has(:matrix)

  var nested = Registers.new(model)
  nested.write(:counter, 3, "counter3")
  _ = regframe.save(nested, edit stack, top: Frame.open(model, stack, receipt.header).start())
  expect regframe.restore(receipt, stack) == new_task()

  // This one overwrites the matrix, and that can't be told from an edit, as README.md says.
  _ = regframe.save(nested, edit stack, top: earlier.start())
  expect regframe.restore(receipt, stack).read(:matrix, 7) == "counter3".bytes
}

test "nothing is added to a frame that was damaged after it was opened" {
  var (stack, receipt) = interrupt()
  var frame = Frame.open(model, stack, receipt.header)
  stack[receipt.header] = 0
  before = stack
  expect frame.add(edit stack, :mask, floor: 0) fails :bad_magic
  expect stack == before
}

// The receipt knows only the sets that were saved, so these can't be noticed, as NOTES.md says.
test "damage to an added set's entry is restored if it leaves a well-formed frame" {
  twins = Model { has_counter: true, vector_width: 32 }  // Both small sets have 32 bytes.
  var stack = List.filled(384, u8(0xaa)), expected = Registers.new(twins)
  receipt = regframe.save(expected, edit stack, 384)
  var frame = Frame.open(twins, stack, 0)
  frame.add(edit stack, :counter, floor: 0)

  // The counters become masks that are all zero, and then their entry is lost.
  stack[152] ^= 1
  expected.edit_set(:mask).fill(0)
  expect regframe.restore(receipt, stack) == expected
  stack.store_le64(152, 0)
  expect regframe.restore(receipt, stack) == Registers.new(twins)
}

// Restoring has no floor, as README.md says.
test "an entry that's written by hand takes its set from whatever lies below the frame" {
  var stack = List.filled(1024, u8(0xaa))
  receipt = regframe.save(Registers.new(model), edit stack, 1024)
  stack.store_le32(receipt.header + 4, 256)
  stack.store_le32(receipt.header + 152, 2 + 256 * 256)
  stack.store_le32(receipt.header + 156, u32.wrap(-256))
  expect regframe.restore(receipt, stack).read(:vector, 0) == [0xaa; 16]
}

test "max_frame_size has room for sets added in any order" (
  any_model: Model,
  sets: [RegisterSet],
  slack: u8,
) {
  var stack = List.filled(regframe.max_frame_size(any_model) + slack, u8(0xaa))
  receipt = regframe.save(Registers.new(any_model), edit stack, stack.size)
  var frame = Frame.open(any_model, stack, receipt.header)
  for set in (sets.list() + RegisterSet.all.list()).filter(set => any_model.has(set)) {
    frame.add(edit stack, set, floor: slack)
  }

  expect regframe.restore(receipt, stack) == Registers.new(any_model)
}

test "a handler reads a set that was added through another Frame" {
  var (stack, receipt) = interrupt()
  var first = Frame.open(model, stack, receipt.header)
  second = Frame.open(model, stack, receipt.header)

  // With the matrix added first, the floats go in the overflow area and not in the header.
  if each(false, true) { first.add(edit stack, :matrix, floor: 0) }
  first.add(edit stack, :float, floor: 0)
  first.write(edit stack, :float, 0, "float #0")
  expect regframe.restore(receipt, stack).read(:float, 0) == "float #0".bytes
  expect second.read(stack, :float, 0) == "float #0".bytes
  expect second.read(stack, :mask, 0) == [0xff, 0xff]
}

test "a handler writes to a set that was added through another Frame" {
  var (stack, receipt) = interrupt()
  var first = Frame.open(model, stack, receipt.header)
  second = Frame.open(model, stack, receipt.header)
  if each(false, true) { first.add(edit stack, :matrix, floor: 0) }
  first.add(edit stack, :float, floor: 0)
  second.write(edit stack, :float, 15, "float 15")
  expect second.write(edit stack, :mask, 0, [1, 2]) fails Omitted { set: :mask }

  var expected = new_task()
  expected.write(:float, 15, "float 15")
  expect regframe.restore(receipt, stack) == expected
}

test "a damaged entry for an added set isn't followed" {
  var (stack, receipt) = interrupt()
  frame = Frame.open(model, stack, receipt.header)

  // The third entry says that the floats are far above or below the stack, or cover the status.
  stack.store_le32(receipt.header + 168, 3 + 256 * 128)
  stack.store_le32(receipt.header + 172, each(u32(0x7fff_fff0), 0x8000_0000, 16))
  expect frame.read(stack, :float, 0) == [0; 8]
  before = stack
  expect frame.write(edit stack, :float, 0, "float #0") fails :misplaced_set(2)
  expect stack == before
  expect regframe.restore(receipt, stack) fails :misplaced_set(2)
}

test "a write through one Frame leaves alone a set that was added through another" {
  var (stack, receipt) = interrupt()
  var first = Frame.open(model, stack, receipt.header)
  second = Frame.open(model, stack, receipt.header)
  first.add(edit stack, :mask, floor: 0)
  first.write(edit stack, :mask, 7, [1, 2])
  second.write(edit stack, :counter, 0, "counter0")  // This is just above the last mask.
  second.write_core(edit stack, :general(15), 5)     // This is just below the directory.

  var expected = new_task()
  expected.write(:mask, 7, [1, 2])
  expected.write(:counter, 0, "counter0")
  expected.general[15] = 5
  expect regframe.restore(receipt, stack) == expected
}

fn vector_task() -> Registers {
  var task = Registers.new(model)
  task.write(:vector, 1, "sixteen bytes...")
  task
}

// Rebuilds the header at 1664 as an older handler would, with no sets.
fn wipe_header(edit stack: [u8]) {
  stack[1668..1672].fill(0)
  stack[1816..2048].fill(0)
}

test "a frame that's opened with its receipt refuses a lost set, even where there's no room" {
  var stack = List.filled(2048, u8(0xaa))
  receipt = regframe.save(vector_task(), edit stack, 2048)
  var frame = regframe.open(receipt, stack)
  wipe_header(edit stack)
  if each(false, true) { frame = regframe.open(receipt, stack) }

  before = stack
  expect frame.add(edit stack, :vector, floor: each(0, 1664)) fails :lost_set(:vector)
  expect stack == before
  expect regframe.restore(receipt, stack) fails :lost_set(:vector)

  // Other damage comes first.
  stack[2047] = 1
  expect frame.add(edit stack, :vector, floor: 0) fails :stray_bytes
  expect regframe.open(receipt, stack) fails :stray_bytes
}

test "a frame that's opened by its address alone adds a lost set back, as README.md says" {
  var stack = List.filled(2048, u8(0xaa))
  receipt = regframe.save(vector_task(), edit stack, 2048)
  wipe_header(edit stack)
  var frame = Frame.open(model, stack, 1664)
  frame.add(edit stack, :vector, floor: 0)
  expect regframe.restore(receipt, stack) == Registers.new(model)
}

test "a frame that's opened with its receipt is added to and edited like any other" {
  var stack = List.filled(2048, u8(0xaa)), expected = vector_task()
  receipt = regframe.save(expected, edit stack, 2048)
  var frame = regframe.open(receipt, stack)
  before = stack
  frame.add(edit stack, :vector, floor: 0)
  expect stack == before

  frame.add(edit stack, :matrix, floor: 0)
  expect frame.address_of(:matrix, 0) == 1984
  frame.write(edit stack, :matrix, 7, [1, 2, 3, 4, 5, 6, 7, 8])
  expected.write(:matrix, 7, [1, 2, 3, 4, 5, 6, 7, 8])
  expect regframe.restore(receipt, stack) == expected
}

test "a floor below 0 counts as 0" {
  var stack = List.filled(2048, u8(0xaa))
  receipt = regframe.save(Registers.new(model), edit stack, 512)
  expect receipt.header == 128
  var frame = if each(true, false) {
    regframe.open(receipt, stack)
  } else {
    Frame.open(model, stack, 128)
  }

  floor = each(-128, -1, Int.min_value())
  frame.add(edit stack, :float, floor)
  expect frame.address_of(:float, 0) == 384

  before = stack
  expect frame.add(edit stack, :vector, floor) fails NoRoom { missing: 128 }
  expect stack == before

  frame.add(edit stack, :matrix, floor)
  frame.add(edit stack, :counter, floor)
  expect frame.start() == 96 and regframe.restore(receipt, stack) == Registers.new(model)
}

test "a floor far above the stack is refused, by no more than the greatest Int" {
  var stack = List.filled(512, u8(0xaa))
  var frame = regframe.open(regframe.save(Registers.new(model), edit stack, 512), stack)
  most = Int.max_value()
  frame.add(edit stack, :float, floor: most)
  expect frame.add(edit stack, :vector, floor: most - 129) fails NoRoom(short)
    and short.missing == most - 1
  expect frame.add(edit stack, :vector, floor: most) fails NoRoom(short) and short.missing == most
}

test "adding a set leaves the receipt good, and the set is omitted again if it's still initial" {
  var stack = List.filled(2048, u8(0xaa))
  receipt = regframe.save(Registers.new(model), edit stack, 2048)
  var frame = regframe.open(receipt, stack)
  frame.add(edit stack, :vector, floor: 0)
  expect frame.start() == 1408 and receipt.start == 1664

  restored = regframe.restore(receipt, stack)
  expect restored == Registers.new(model) and regframe.restore(receipt, stack) == restored
  expect regframe.save(restored, edit stack, 2048).start == 1664
}

test "a Frame learns where another's set is by adding it too, whatever the floor" {
  var stack = List.filled(2048, u8(0xaa))
  receipt = regframe.save(Registers.new(model), edit stack, 2048)
  var first = regframe.open(receipt, stack), second = regframe.open(receipt, stack)
  first.add(edit stack, :vector, floor: 0)
  first.write(edit stack, :vector, 1, "sixteen bytes...")
  expect second.read(stack, :vector, 1) == "sixteen bytes...".bytes
  expect second.address_of(:vector, 1) is none

  before = stack
  second.add(edit stack, :vector, floor: 2048)
  expect stack == before and second.start() == 1408 and second.address_of(:vector, 1) == 1424
  expect regframe.restore(receipt, stack) == vector_task()
}

test "adding a saved set that has moved succeeds, but the frame is still refused" {
  var stack = List.filled(2048, u8(0xaa)), saved = Registers.new(model)
  saved.edit_set(:float)[0] = 1
  saved.edit_set(:counter)[0] = 1
  receipt = regframe.save(saved, edit stack, 2048)
  var frame = regframe.open(receipt, stack)
  expect frame.address_of(:float, 0) == 1920 and frame.address_of(:counter, 0) == 1888

  saved.reset(:float)
  _ = regframe.save(saved, edit stack, 2048)
  before = stack
  frame.add(edit stack, :counter, floor: 0)
  expect frame.address_of(:counter, 0) == 2016
  expect frame.add(edit stack, :float, floor: 0) fails :lost_set(:float)
  expect stack == before
  expect regframe.restore(receipt, stack) fails :lost_set(:float)
}
