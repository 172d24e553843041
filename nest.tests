import ./helpers {
  edited, model, new_nest, new_stack, one_vector, places, roomy_nest, task, wipe_sets,
  write_vectors_entry,
}
import ./regframe

test "levels are saved below one another until the nest is full, and come back innermost first" {
  var nest = new_nest(), stack = new_stack()
  expect nest.enter(task(1), edit stack) == 1
  expect nest.enter(task(2, [:vector]), edit stack) == 2
  expect nest.enter(task(3), edit stack) == 3
  before = stack
  expect nest.enter(task(4), edit stack) fails NestFull { max_depth: 3 }
  expect places(nest) == [(1664, 1664), (1280, 1024), (640, 640)] and stack == before

  expect nest.leave(stack) == task(3)
  expect nest.leave(stack) == task(2, [:vector])
  expect nest.leave(stack) == task(1)
  expect nest.leave(stack) fails NestEmpty {}
  expect nest.open(stack, 1) fails NoSuchLevel { level: 1 }
}

test "a level's frame is the one that save writes" (sets: [RegisterSet], slack: u8) {
  var nest = new_nest(), stack = new_stack(), expected = new_stack()
  _ = nest.enter(task(1, sets), edit stack, room_for: [:vector], lowest_used: 2048 - Int(slack))
  receipt = regframe.save(task(1, sets), edit expected, 2048 - Int(slack))
  expect stack == expected and nest.header(1) == receipt.header
}

test "a level goes below the lowest of the top, the last limit and the handler's data" {
  var nest = new_nest(), stack = new_stack()
  _ = nest.enter(task(1), edit stack, room_for: [:vector, :matrix], lowest_used: Int.max_value())
  _ = nest.enter(task(2), edit stack, lowest_used: 1300)
  _ = nest.enter(task(3), edit stack, lowest_used: 1300)
  expect places(nest) == [(1664, 1408), (896, 896), (512, 512)]
}

// The frame starts at 1632. The counters are in it already, so room is kept only for the masks.
test "room is kept once for each named set that's omitted, and has to be above the floor" {
  var stack = new_stack()
  a = task(1, [:matrix, :float, :counter])
  named: List<RegisterSet> = [:counter, :mask, :mask]
  var nest = Nest.new(model, floor: 1540, top: 2048, max_depth: 3)
  expect nest.enter(a, edit stack, room_for: named) fails NoRoom { missing: 4 }
  expect nest.depth == 0 and stack == new_stack()

  nest = Nest.new(model, floor: 1536, top: 2048, max_depth: 3)
  _ = nest.enter(a, edit stack, room_for: named)
  expect places(nest) == [(1664, 1536)]
}

test "five levels that keep room for float and counter fit in 2,048 bytes" {
  var nest = roomy_nest(), stack = new_stack()
  for _ in 0..5 {
    _ = nest.enter(task(1), edit stack, room_for: [:float, :counter])
  }

  expect places(nest) == [(1664, 1664), (1280, 1280), (896, 896), (512, 512), (128, 128)]
  expect nest.enter(task(1), edit stack, room_for: [:float, :counter]) fails NoRoom { missing: 256 }

  for level in 1..=5 {
    nest.add(edit stack, level, :counter)
    nest.add(edit stack, level, :float)
  }

  expect stack[..128] == new_stack()[..128]
  for _ in 0..5 { expect nest.leave(stack) == task(1) }
}

test "room is kept for a large set, and not for a small one beside it" {
  var nest = roomy_nest(), stack = new_stack()
  _ = nest.enter(task(1), edit stack, room_for: [:vector, :mask])
  _ = nest.enter(task(2), edit stack)
  expect places(nest) == [(1664, 1408), (1024, 1024)]
  nest.add(edit stack, 1, :mask)
  nest.add(edit stack, 1, :vector)
  outer = nest.open(stack, 1)
  expect outer.start() == 1408
  outer.write(edit stack, :mask, 7, [1, 2])

  expect nest.leave(stack) == task(2)
  expect nest.leave(stack) == edited(task(1), :mask, 7, [1, 2])
}

test "room is kept for a small set if the saved ones fill the spare area" {
  var nest = roomy_nest(), stack = new_stack()
  _ = nest.enter(task(1, [:matrix, :float]), edit stack, room_for: [:counter])
  expect places(nest) == [(1664, 1600)]
  nest.add(edit stack, 1, :counter)
  expect nest.open(stack, 1).start() == 1632
}

test "no room is kept for a set that just fits in what the saved ones have left" {
  var nest = roomy_nest(), stack = new_stack()
  _ = nest.enter(task(1, [:float]), edit stack, room_for: [:matrix])
  expect places(nest) == [(1664, 1664)]
  nest.add(edit stack, 1, :matrix)
  expect nest.open(stack, 1).address_of(:matrix, 0) == 1856

  nest.unwind(0)
  _ = nest.enter(task(1, [:float, :counter]), edit stack, room_for: [:matrix])
  expect places(nest) == [(1664, 1600)]
  nest.add(edit stack, 1, :matrix)
  expect nest.open(stack, 1).address_of(:matrix, 0) == 1600
}

test "a small set that's named twice needs no room, and the floor and an overrun go by that" {
  var nest = Nest.new(model, floor: 1665, top: 2048, max_depth: 8), stack = new_stack()
  expect nest.enter(task(1), edit stack, room_for: [:float, :float]) fails NoRoom { missing: 1 }
  expect nest.depth == 0 and stack == new_stack()

  nest = Nest.new(model, floor: 1664, top: 2048, max_depth: 8)
  _ = nest.enter(task(1), edit stack, room_for: [:float, :float])
  expect places(nest) == [(1664, 1664)]
  var opened = Frame.open(model, stack, 1664)
  opened.add(edit stack, :vector, floor: 0)
  expect nest.leave(stack) fails Overrun { level: 1, bytes: 256 }
}

// Together they take 224 bytes, so whichever is added last goes below the header.
test "room is still kept for small sets that don't all fit in the spare area" {
  var nest = roomy_nest(), stack = new_stack()
  _ = nest.enter(task(1), edit stack, room_for: [:matrix, :float, :counter])
  expect places(nest) == [(1664, 1408)]
  for set in [RegisterSet.matrix, :counter, :float] { nest.add(edit stack, 1, set) }
  expect nest.open(stack, 1).start() == 1536
}

// These take 176 bytes, but a matrix that's added after the masks is padded by 48.
test "room is still kept for small sets if padding could push one out" {
  wider = Model { ..model, vector_width: 80 }
  var nest = Nest.new(wider, floor: 0, top: 2048, max_depth: 8), stack = new_stack()
  _ = nest.enter(task(1, on: wider), edit stack, room_for: [:matrix, :counter, :mask])
  expect places(nest) == [(1664, 1408)]
  for set in [RegisterSet.mask, :matrix, :counter] { nest.add(edit stack, 1, set) }
  expect nest.open(stack, 1).start() == 1632
}

test "entering is refused for a full nest, then for an address outside the stack, then for room" {
  var stack = new_stack()
  var full = Nest.new(model, floor: 5000, top: 2049, max_depth: 0)
  expect full.enter(task(1), edit stack) fails NestFull { max_depth: 0 }

  var nest = Nest.new(model, floor: 5000, top: 2049, max_depth: 1)
  expect nest.enter(task(1), edit stack) fails OutsideStack { top: 2049 }
  for address in [-1, Int.min_value()] {
    expect nest.enter(task(1), edit stack, lowest_used: address) fails OutsideStack(outside)
      and outside.top == address
  }

  expect nest.enter(task(1), edit stack, lowest_used: 2048) fails NoRoom { missing: 3336 }
  expect nest.depth == 0 and stack == new_stack()
}

test "a limit that would be below address 0 is counted from the floor" {
  var nest = new_nest(), stack = new_stack()
  expect nest.enter(task(1, [:vector]), edit stack, lowest_used: 1) fails NoRoom { missing: 896 }
}

test "a nest's floor counts as 0 if it's below that" {
  floor = each(-1000, -1, Int.min_value())
  var nest = Nest.new(model, floor, top: 512, max_depth: 8), stack = new_stack()
  expect nest.floor == 0
  _ = nest.enter(task(1), edit stack)
  expect places(nest) == [(128, 128)]
  expect nest.enter(task(1), edit stack) fails NoRoom { missing: 256 }
  expect nest.leave(stack) == task(1)
}

test "a floor far above the stack refuses an entry, by no more than the greatest Int" {
  most = Int.max_value()
  var nest = Nest.new(model, floor: most, top: 2048, max_depth: 8), stack = new_stack()
  expect nest.floor == most
  expect nest.enter(task(1), edit stack) fails NoRoom(short) and short.missing == most - 1664
  expect nest.enter(task(1), edit stack, lowest_used: 0) fails NoRoom(short)
    and short.missing == most
}

test "a greatest depth that the stack can't reach costs nothing" {
  var nest = Nest.new(model, floor: 128, top: 2048, max_depth: 1 << 56), stack = new_stack()
  for level in 1..=5 { expect nest.enter(task(1), edit stack) == level }
  expect nest.enter(task(1), edit stack) fails NoRoom { missing: 384 }
}

test "a level that isn't there has no header or limit, and can't be opened or added to" {
  var nest = new_nest(), stack = new_stack()
  _ = nest.enter(task(1), edit stack)
  level = each(Int.min_value(), -1, 0, 2, 4, Int.max_value())
  expect nest.header(level) fails NoSuchLevel(missing) and missing.level == level
  expect nest.limit(level) fails NoSuchLevel(_)
  expect nest.open(stack, level) fails NoSuchLevel(_)
  expect nest.add(edit stack, level, :float) fails NoSuchLevel(_)
}

test "leaving fills existing registers, and resets the sets that the level omits" {
  var nest = new_nest(), stack = new_stack(), live = task(9, RegisterSet.all)
  expect nest.leave_into(edit live, stack) fails NestEmpty {}
  expect live == task(9, RegisterSet.all)
  _ = nest.enter(task(1, [:float]), edit stack)
  nest.leave_into(edit live, stack)
  expect live == task(1, [:float]) and nest.depth == 0
}

test "unwinding drops the deeper levels, and only goes to a depth that's there" {
  var nest = new_nest(), stack = new_stack()
  for pc in u8(1)..=3 { _ = nest.enter(task(pc), edit stack) }
  nest.unwind(3)
  expect nest.depth == 3
  nest.unwind(1)
  for depth in [Int.min_value(), -1, 2, 3, Int.max_value()] {
    expect nest.unwind(depth) fails NoSuchDepth(missing) and missing.depth == depth
  }

  expect nest.leave(stack) == task(1)
  expect nest.leave(stack) fails NestEmpty {}
}

test "no level leaves while an outer one has grown past its limit" {
  var nest = new_nest(), stack = new_stack()
  _ = nest.enter(task(1, [:float, :counter]), edit stack)
  _ = nest.enter(task(2, [:counter]), edit stack)
  var outer = Frame.open(model, stack, 1664)
  outer.add(edit stack, :matrix, floor: 0)
  expect Frame.open(model, stack, 1280).read(stack, :counter, 0) == [0; 8]
  expect Frame.open(model, stack, 1664) succeeds

  expect nest.leave(stack) fails Overrun { level: 1, bytes: 64 }
  expect nest.depth == 2
  nest.unwind(1)
  expect nest.leave(stack) fails Overrun { level: 1, bytes: 64 }
  nest.unwind(0)
  _ = nest.enter(task(3), edit stack)
  expect nest.leave(stack) == task(3)
}

test "an entry that's written by hand can't reach below the limit" {
  var nest = new_nest(), stack = new_stack()
  _ = nest.enter(task(1), edit stack)
  write_vectors_entry(edit stack, 1664)
  before = stack
  expect nest.leave(stack) fails Overrun { level: 1, bytes: 256 }
  expect nest.open(stack, 1) fails Overrun { level: 1, bytes: 256 }
  expect nest.add(edit stack, 1, :float) fails Overrun { level: 1, bytes: 256 }
  expect stack == before

  stack[1664..1668].fill(0)
  expect nest.leave(stack) fails :bad_magic
  expect nest.open(stack, 1) fails :bad_magic
  expect nest.add(edit stack, 1, :float) fails :bad_magic
}

// Nothing clears the stack, as README.md says.
test "kept room holds an earlier task's registers, which only a hand-written entry brings back" {
  var nest = roomy_nest(), stack = new_stack()
  _ = nest.enter(one_vector, edit stack)
  if each(true, false) { _ = nest.leave(stack) } else { nest.unwind(0) }
  _ = nest.enter(task(1), edit stack, room_for: [:vector])
  expect places(nest) == [(1664, 1408)] and stack[1424..1440] == "sixteen bytes...".bytes

  if each(true, false) {
    nest.add(edit stack, 1, :vector)
    expect nest.leave(stack) == task(1)
  } else {
    write_vectors_entry(edit stack, 1664)
    expect nest.leave(stack) == one_vector
  }
}

test "a level resumes with its own privileged bits, and not with another level's" {
  var nest = new_nest(), stack = new_stack(), a = task(1), b = task(2), live = task(9, [:mask])
  a.status = 0x100
  b.status = 0x200
  _ = nest.enter(a, edit stack)
  _ = nest.enter(b, edit stack)
  frame = nest.open(stack, 2)
  frame.write_core(edit stack, :status, 0x100)
  expect nest.leave_into(edit live, stack) fails PrivilegedChange { bits: 0x300 }
  expect nest.depth == 2 and live == task(9, [:mask])

  frame.write_core(edit stack, :status, 0x2ff)
  b.status = 0x2ff
  expect nest.leave(stack) == b
  expect nest.leave(stack) == a
}

test "other damage to an outer frame doesn't stop an inner one from entering or leaving" {
  var nest = new_nest(), stack = new_stack()
  _ = nest.enter(task(1), edit stack)
  stack[1664..1668].fill(0)
  _ = nest.enter(task(2), edit stack)
  expect nest.header(2) == 1280 and nest.leave(stack) == task(2)
  expect nest.open(stack, 1) fails :bad_magic
  expect nest.leave(stack) fails :bad_magic
  expect nest.depth == 1
}

// Each fault is mended in turn, which shows the next.
test "leaving reports damage, then a lost set, then the outermost overrun, then privileged bits" {
  var nest = new_nest(), stack = new_stack(), live = task(9, [:mask])
  _ = nest.enter(task(1, [:matrix, :float]), edit stack, room_for: [:mask])
  _ = nest.enter(task(2), edit stack)
  _ = nest.enter(task(3, [:counter]), edit stack)
  expect places(nest) == [(1664, 1600), (1216, 1216), (832, 832)]
  saved = stack
  stack[832 + 17] ^= 1
  stack[1664..1672].fill(0xff)
  stack.store_le32(1216 + 4, 1)
  wipe_sets(edit stack, 832)
  stack[832] = 0

  expect nest.leave_into(edit live, stack) fails :bad_magic
  stack[832] = 'F'
  expect nest.leave_into(edit live, stack) fails :lost_set(:counter)
  stack[832 + 152..1216].copy_from(saved[832 + 152..1216])
  expect nest.leave_into(edit live, stack) fails Overrun { level: 1, bytes: 4_294_967_231 }
  stack.store_le32(1664 + 4, 64)  // This reaches the limit exactly.
  expect nest.leave_into(edit live, stack) fails Overrun { level: 2, bytes: 1 }
  stack.store_le32(1216 + 4, 0)
  expect nest.leave_into(edit live, stack) fails PrivilegedChange { bits: 0x100 }
  expect nest.depth == 3 and live == task(9, [:mask])
  stack[832 + 17] ^= 1
  expect nest.leave(stack) == task(3, [:counter])
}

test "no level leaves on a stack that ends before an outer header does" {
  var nest = new_nest(), stack = new_stack()
  _ = nest.enter(task(1), edit stack)
  _ = nest.enter(task(2), edit stack)
  expect nest.leave(stack[..each(0, 1664, 2047)]) fails :outside_stack
  expect nest.depth == 2
}

test "an inner handler adds sets to an outer level, where unnamed ones can crowd out a named one" {
  var nest = roomy_nest(), stack = new_stack()
  _ = nest.enter(task(1), edit stack, room_for: [:vector, :matrix])
  _ = nest.enter(task(2), edit stack, lowest_used: 1300)
  expect places(nest) == [(1664, 1408), (896, 896)]
  before = stack
  for set in [RegisterSet.float, :counter, :matrix] { nest.add(edit stack, 1, set) }
  expect nest.add(edit stack, 1, :vector) fails NoRoom { missing: 64 }
  nest.add(edit stack, 1, :mask)
  outer = nest.open(stack, 1)
  expect outer.start() == 1600 and nest.limit(1) == 1408

  value = List.filled_by(8, at => u8(at + 1))
  outer.write(edit stack, :matrix, 7, value)
  expect stack[..1408] == before[..1408]

  expect nest.leave(stack) == task(2)
  expect nest.leave(stack) == edited(task(1), :matrix, 7, value)
}

test "a set that no room was kept for is added only if it fits" {
  var nest = new_nest(), stack = new_stack()
  _ = nest.enter(task(1), edit stack)
  _ = nest.enter(task(2), edit stack)
  before = stack
  expect nest.add(edit stack, 1, :vector) fails NoRoom { missing: 256 }
  expect stack == before

  nest.add(edit stack, 1, :float)
  expect nest.open(stack, 1).has(:float)
  expect nest.add(edit stack, 3, :float) fails NoSuchLevel { level: 3 }
  expect nest.unwind(3) fails NoSuchDepth { depth: 3 }
}

test "the innermost level can't grow past its limit either, since its handler's data lies there" {
  var nest = new_nest(), stack = new_stack()
  _ = nest.enter(task(1), edit stack, room_for: [:float, :matrix])
  expect nest.add(edit stack, 1, :vector) fails NoRoom { missing: 256 }
}

test "a level can be opened and added to while another overruns" {
  var nest = new_nest(), stack = new_stack()
  _ = nest.enter(task(1), edit stack)
  _ = nest.enter(task(2), edit stack)
  (sound, overrun) = each((1, 2), (2, 1))
  stack.store_le32(nest.header(overrun) + 4, 16)
  nest.add(edit stack, sound, :float)
  expect nest.open(stack, sound).has(:float)
}

test "adding a saved set that was lost doesn't hide the loss" {
  var nest = new_nest(), stack = new_stack()
  _ = nest.enter(task(1, [:vector]), edit stack)
  wipe_sets(edit stack, 1664)
  before = stack
  expect nest.add(edit stack, 1, :vector) fails :lost_set(:vector)
  expect stack == before

  nest.add(edit stack, 1, :float)
  expect not nest.open(stack, 1).has(:vector)
  expect nest.leave(stack) fails :lost_set(:vector)
}

test "a Frame that a nest opened doesn't hide a loss either, before or after the opening" {
  var nest = roomy_nest(), stack = new_stack()
  _ = nest.enter(one_vector, edit stack)
  expect places(nest) == [(1664, 1408)]
  var opened = nest.open(stack, 1)
  wipe_sets(edit stack, 1664)
  if each(false, true) { opened = nest.open(stack, 1) }

  before = stack
  expect opened.add(edit stack, :vector, floor: 0) fails :lost_set(:vector)
  expect stack == before

  opened.add(edit stack, :float, floor: 0)
  expect opened.add(edit stack, :vector, floor: 0) fails :lost_set(:vector)
  expect nest.leave(stack) fails :lost_set(:vector)
  expect nest.depth == 1
}

test "a Frame that a nest opened goes by the floor that it's given, and leaving notices" {
  var nest = new_nest(), stack = new_stack()
  _ = nest.enter(task(1), edit stack)
  var opened = nest.open(stack, 1)
  expect opened.add(edit stack, :vector, floor: nest.limit(1)) fails NoRoom { missing: 256 }
  opened.add(edit stack, :vector, floor: 0)
  expect nest.leave(stack) fails Overrun { level: 1, bytes: 256 }
}

test "each of a nest's refusals says what's wrong" {
  expect "{NestFull { max_depth: 3 }}" == "the nest is full, at depth 3"
  expect "{NoSuchLevel { level: 4 }}" == "the nest has no level 4"
  expect "{NestEmpty {}}" == "the nest is empty"
  expect "{NoSuchDepth { depth: -1 }}" == "the nest can't be unwound to depth -1"
  expect "{Overrun { level: 1, bytes: 64 }}" == "level 1 overruns its limit by 64 bytes"
}

test "a level that has lost a set keeps its place until it's dropped, and then leaves no trace" {
  var nest = roomy_nest(), stack = new_stack()
  _ = nest.enter(one_vector, edit stack)
  wipe_sets(edit stack, 1664)
  _ = nest.enter(task(1), edit stack)
  expect places(nest) == [(1664, 1408), (1024, 1024)]
  expect nest.leave(stack) == task(1)
  expect nest.leave(stack) fails :lost_set(:vector)

  nest.unwind(0)
  _ = nest.enter(one_vector, edit stack)
  expect places(nest) == [(1664, 1408)]
  expect nest.leave(stack) == one_vector
}

test "a level's Frame counts a floor below 0 as 0, and not as the level's limit" {
  var nest = Nest.new(model, floor: 0, top: 512, max_depth: 8), stack = new_stack()
  _ = nest.enter(task(1), edit stack)
  expect places(nest) == [(128, 128)]
  expect nest.add(edit stack, 1, :vector) fails NoRoom { missing: 256 }

  var opened = nest.open(stack, 1)
  expect opened.add(edit stack, :vector, floor: -1000) fails NoRoom { missing: 128 }
  for set in [RegisterSet.float, :matrix, :counter] { opened.add(edit stack, set, floor: -1000) }
  expect opened.start() == 96
  expect nest.leave(stack) fails Overrun { level: 1, bytes: 32 }
  expect nest.depth == 1
}

test "a nest whose floor and top are below 0 can be made, and stays empty" {
  top = each(-1, Int.min_value())
  var nest = Nest.new(model, floor: -5, top, max_depth: 8), stack = new_stack()
  expect nest.enter(task(1), edit stack) fails OutsideStack(outside) and outside.top == top
  expect stack == new_stack()
  expect nest.leave(stack) fails NestEmpty {}
}
