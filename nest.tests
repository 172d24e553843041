// A nest's calls. See also kept_room.tests, lost_sets.tests and floors.tests.
import ./helpers { model, new_nest, new_stack, places, task, wipe_sets, write_vectors_entry }
import ./regframe

// Entering.

test "levels are saved below one another until the nest is full, and come back innermost first" {
  var nest = new_nest(), stack = new_stack()
  expect nest.enter(task(1), edit stack) == 1
  expect nest.enter(task(2, [:vector]), edit stack) == 2
  expect nest.enter(task(3), edit stack) == 3
  before = stack
  expect nest.enter(task(4), edit stack) fails NestFull { max_depth: 3 }
  expect places(nest) == [(1664, 1664), (1280, 1024), (640, 640)] and stack == before

  expect nest.leave(stack) == task(3)
  expect nest.leave(stack) == task(2, [:vector])
  expect nest.leave(stack) == task(1)
  expect nest.leave(stack) fails NestEmpty {}
  expect nest.open(stack, 1) fails NoSuchLevel { level: 1 }
}

test "a level's frame is the one that save writes" (sets: [RegisterSet], slack: u8) {
  var nest = new_nest(), stack = new_stack(), expected = new_stack()
  _ = nest.enter(task(1, sets), edit stack, room_for: [:vector], lowest_used: 2048 - Int(slack))
  receipt = regframe.save(task(1, sets), edit expected, 2048 - Int(slack))
  expect stack == expected and nest.header(1) == receipt.header
}

test "a level goes below the lowest of the top, the last limit and the handler's data" {
  var nest = new_nest(), stack = new_stack()
  _ = nest.enter(task(1), edit stack, room_for: [:vector, :matrix], lowest_used: Int.max_value())
  _ = nest.enter(task(2), edit stack, lowest_used: 1300)
  _ = nest.enter(task(3), edit stack, lowest_used: 1300)
  expect places(nest) == [(1664, 1408), (896, 896), (512, 512)]
}

test "entering is refused for a full nest, then for an address outside the stack, then for room" {
  var stack = new_stack()
  var full = Nest.new(model, floor: 5000, top: 2049, max_depth: 0)
  expect full.enter(task(1), edit stack) fails NestFull { max_depth: 0 }

  var nest = Nest.new(model, floor: 5000, top: 2049, max_depth: 1)
  expect nest.enter(task(1), edit stack) fails OutsideStack { top: 2049 }
  for address in [-1, Int.min_value()] {
    expect nest.enter(task(1), edit stack, lowest_used: address) fails OutsideStack(outside)
      and outside.top == address
  }

  expect nest.enter(task(1), edit stack, lowest_used: 2048) fails NoRoom { missing: 3336 }
  expect nest.depth == 0 and stack == new_stack()
}

test "a greatest depth that the stack can't reach costs nothing" {
  var nest = Nest.new(model, floor: 128, top: 2048, max_depth: 1 << 56), stack = new_stack()
  for level in 1..=5 { expect nest.enter(task(1), edit stack) == level }
  expect nest.enter(task(1), edit stack) fails NoRoom { missing: 384 }
}

test "a level that isn't there has no header or limit, and can't be opened or added to" {
  var nest = new_nest(), stack = new_stack()
  _ = nest.enter(task(1), edit stack)
  level = each(Int.min_value(), -1, 0, 2, 4, Int.max_value())
  expect nest.header(level) fails NoSuchLevel(missing) and missing.level == level
  expect nest.limit(level) fails NoSuchLevel(_)
  expect nest.open(stack, level) fails NoSuchLevel(_)
  expect nest.add(edit stack, level, :float) fails NoSuchLevel(_)
}

// Leaving and unwinding.

test "leaving fills existing registers, and resets the sets that the level omits" {
  var nest = new_nest(), stack = new_stack(), live = task(9, RegisterSet.all)
  expect nest.leave_into(edit live, stack) fails NestEmpty {}
  expect live == task(9, RegisterSet.all)
  _ = nest.enter(task(1, [:float]), edit stack)
  nest.leave_into(edit live, stack)
  expect live == task(1, [:float]) and nest.depth == 0
}

test "unwinding drops the deeper levels, and only goes to a depth that's there" {
  var nest = new_nest(), stack = new_stack()
  for pc in u8(1)..=3 { _ = nest.enter(task(pc), edit stack) }
  nest.unwind(3)
  expect nest.depth == 3
  nest.unwind(1)
  for depth in [Int.min_value(), -1, 2, 3, Int.max_value()] {
    expect nest.unwind(depth) fails NoSuchDepth(missing) and missing.depth == depth
  }

  expect nest.leave(stack) == task(1)
  expect nest.leave(stack) fails NestEmpty {}
}

test "a level resumes with its own privileged bits, and not with another level's" {
  var nest = new_nest(), stack = new_stack(), a = task(1), b = task(2), live = task(9, [:mask])
  a.status = 0x100
  b.status = 0x200
  _ = nest.enter(a, edit stack)
  _ = nest.enter(b, edit stack)
  frame = nest.open(stack, 2)
  frame.write_core(edit stack, :status, 0x100)
  expect nest.leave_into(edit live, stack) fails PrivilegedChange { bits: 0x300 }
  expect nest.depth == 2 and live == task(9, [:mask])

  frame.write_core(edit stack, :status, 0x2ff)
  b.status = 0x2ff
  expect nest.leave(stack) == b
  expect nest.leave(stack) == a
}

test "other damage to an outer frame doesn't stop an inner one from entering or leaving" {
  var nest = new_nest(), stack = new_stack()
  _ = nest.enter(task(1), edit stack)
  stack[1664..1668].fill(0)
  _ = nest.enter(task(2), edit stack)
  expect nest.header(2) == 1280 and nest.leave(stack) == task(2)
  expect nest.open(stack, 1) fails :bad_magic
  expect nest.leave(stack) fails :bad_magic
  expect nest.depth == 1
}

// Each fault is mended in turn, which shows the next.
test "leaving reports damage, then a lost set, then the outermost overrun, then privileged bits" {
  var nest = new_nest(), stack = new_stack(), live = task(9, [:mask])
  _ = nest.enter(task(1, [:matrix, :float]), edit stack, room_for: [:mask])
  _ = nest.enter(task(2), edit stack)
  _ = nest.enter(task(3, [:counter]), edit stack)
  expect places(nest) == [(1664, 1600), (1216, 1216), (832, 832)]
  saved = stack
  stack[832 + 17] ^= 1
  stack[1664..1672].fill(0xff)
  stack.store_le32(1216 + 4, 1)
  wipe_sets(edit stack, 832)
  stack[832] = 0

  expect nest.leave_into(edit live, stack) fails :bad_magic
  stack[832] = 'F'
  expect nest.leave_into(edit live, stack) fails :lost_set(:counter)
  stack[832 + 152..1216].copy_from(saved[832 + 152..1216])
  expect nest.leave_into(edit live, stack) fails Overrun { level: 1, bytes: 4_294_967_231 }
  stack.store_le32(1664 + 4, 64)  // This reaches the limit exactly.
  expect nest.leave_into(edit live, stack) fails Overrun { level: 2, bytes: 1 }
  stack.store_le32(1216 + 4, 0)
  expect nest.leave_into(edit live, stack) fails PrivilegedChange { bits: 0x100 }
  expect nest.depth == 3 and live == task(9, [:mask])
  stack[832 + 17] ^= 1
  expect nest.leave(stack) == task(3, [:counter])
}

test "no level leaves on a stack that ends before an outer header does" {
  var nest = new_nest(), stack = new_stack()
  _ = nest.enter(task(1), edit stack)
  _ = nest.enter(task(2), edit stack)
  expect nest.leave(stack[..each(0, 1664, 2047)]) fails :outside_stack
  expect nest.depth == 2
}

// Overruns.

test "no level leaves while an outer one has grown past its limit" {
  var nest = new_nest(), stack = new_stack()
  _ = nest.enter(task(1, [:float, :counter]), edit stack)
  _ = nest.enter(task(2, [:counter]), edit stack)
  var outer = Frame.open(model, stack, 1664)
  outer.add(edit stack, :matrix, floor: 0)
  expect Frame.open(model, stack, 1280).read(stack, :counter, 0) == [0; 8]
  expect Frame.open(model, stack, 1664) succeeds

  expect nest.leave(stack) fails Overrun { level: 1, bytes: 64 }
  expect nest.depth == 2
  nest.unwind(1)
  expect nest.leave(stack) fails Overrun { level: 1, bytes: 64 }
  nest.unwind(0)
  _ = nest.enter(task(3), edit stack)
  expect nest.leave(stack) == task(3)
}

test "an entry that's written by hand can't reach below the limit" {
  var nest = new_nest(), stack = new_stack()
  _ = nest.enter(task(1), edit stack)
  write_vectors_entry(edit stack, 1664)
  before = stack
  expect nest.leave(stack) fails Overrun { level: 1, bytes: 256 }
  expect nest.open(stack, 1) fails Overrun { level: 1, bytes: 256 }
  expect nest.add(edit stack, 1, :float) fails Overrun { level: 1, bytes: 256 }
  expect stack == before

  stack[1664..1668].fill(0)
  expect nest.leave(stack) fails :bad_magic
  expect nest.open(stack, 1) fails :bad_magic
  expect nest.add(edit stack, 1, :float) fails :bad_magic
}

test "a level can be opened and added to while another overruns" {
  var nest = new_nest(), stack = new_stack()
  _ = nest.enter(task(1), edit stack)
  _ = nest.enter(task(2), edit stack)
  (sound, overrun) = each((1, 2), (2, 1))
  stack.store_le32(nest.header(overrun) + 4, 16)
  nest.add(edit stack, sound, :float)
  expect nest.open(stack, sound).has(:float)
}

test "a Frame that a nest opened goes by the floor that it's given, and leaving notices" {
  var nest = new_nest(), stack = new_stack()
  _ = nest.enter(task(1), edit stack)
  var opened = nest.open(stack, 1)
  expect opened.add(edit stack, :vector, floor: nest.limit(1)) fails NoRoom { missing: 256 }
  opened.add(edit stack, :vector, floor: 0)
  expect nest.leave(stack) fails Overrun { level: 1, bytes: 256 }
}

// Messages.

test "each of a nest's refusals says what's wrong" {
  expect "{NestFull { max_depth: 3 }}" == "the nest is full, at depth 3"
  expect "{NoSuchLevel { level: 4 }}" == "the nest has no level 4"
  expect "{NestEmpty {}}" == "the nest is empty"
  expect "{NoSuchDepth { depth: -1 }}" == "the nest can't be unwound to depth -1"
  expect "{Overrun { level: 1, bytes: 64 }}" == "level 1 overruns its limit by 64 bytes"
}
