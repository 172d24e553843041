// The room that a nest keeps for the sets that are named on entering.
import ./helpers {
  edited, model, new_nest, new_stack, one_vector, places, roomy_nest, task, write_vectors_entry,
}
import ./regframe { Frame, Model, Nest, NoRoom, NoSuchDepth, NoSuchLevel, Overrun }

// How much is kept.

// The frame starts at 1632. The counters are in it already, so room is kept only for the masks.
test "room is kept once for each named set that's omitted, and has to be above the floor" {
  var stack = new_stack()
  a = task(1, [:matrix, :float, :counter])
  named: List<RegisterSet> = [:counter, :mask, :mask]
  var nest = Nest.new(model, floor: 1540, top: 2048, max_depth: 3)
  expect nest.enter(a, edit stack, room_for: named) fails NoRoom { missing: 4 }
  expect nest.depth == 0 and stack == new_stack()

  nest = Nest.new(model, floor: 1536, top: 2048, max_depth: 3)
  _ = nest.enter(a, edit stack, room_for: named)
  expect places(nest) == [(1664, 1536)]
}

test "five levels that keep room for float and counter fit in 2,048 bytes" {
  var nest = roomy_nest(), stack = new_stack()
  for _ in 0..5 {
    _ = nest.enter(task(1), edit stack, room_for: [:float, :counter])
  }

  expect places(nest) == [(1664, 1664), (1280, 1280), (896, 896), (512, 512), (128, 128)]
  expect nest.enter(task(1), edit stack, room_for: [:float, :counter]) fails NoRoom { missing: 256 }

  for level in 1..=5 {
    nest.add(edit stack, level, :counter)
    nest.add(edit stack, level, :float)
  }

  expect stack[..128] == new_stack()[..128]
  for _ in 0..5 { expect nest.leave(stack) == task(1) }
}

test "room is kept for a large set, and not for a small one beside it" {
  var nest = roomy_nest(), stack = new_stack()
  _ = nest.enter(task(1), edit stack, room_for: [:vector, :mask])
  _ = nest.enter(task(2), edit stack)
  expect places(nest) == [(1664, 1408), (1024, 1024)]
  nest.add(edit stack, 1, :mask)
  nest.add(edit stack, 1, :vector)
  outer = nest.open(stack, 1)
  expect outer.start() == 1408
  outer.write(edit stack, :mask, 7, [1, 2])

  expect nest.leave(stack) == task(2)
  expect nest.leave(stack) == edited(task(1), :mask, 7, [1, 2])
}

test "room is kept for a small set if the saved ones fill the spare area" {
  var nest = roomy_nest(), stack = new_stack()
  _ = nest.enter(task(1, [:matrix, :float]), edit stack, room_for: [:counter])
  expect places(nest) == [(1664, 1600)]
  nest.add(edit stack, 1, :counter)
  expect nest.open(stack, 1).start() == 1632
}

test "no room is kept for a set that just fits in what the saved ones have left" {
  var nest = roomy_nest(), stack = new_stack()
  _ = nest.enter(task(1, [:float]), edit stack, room_for: [:matrix])
  expect places(nest) == [(1664, 1664)]
  nest.add(edit stack, 1, :matrix)
  expect nest.open(stack, 1).address_of(:matrix, 0) == 1856

  nest.unwind(0)
  _ = nest.enter(task(1, [:float, :counter]), edit stack, room_for: [:matrix])
  expect places(nest) == [(1664, 1600)]
  nest.add(edit stack, 1, :matrix)
  expect nest.open(stack, 1).address_of(:matrix, 0) == 1600
}

test "a small set that's named twice needs no room, and the floor and an overrun go by that" {
  var nest = Nest.new(model, floor: 1665, top: 2048, max_depth: 8), stack = new_stack()
  expect nest.enter(task(1), edit stack, room_for: [:float, :float]) fails NoRoom { missing: 1 }
  expect nest.depth == 0 and stack == new_stack()

  nest = Nest.new(model, floor: 1664, top: 2048, max_depth: 8)
  _ = nest.enter(task(1), edit stack, room_for: [:float, :float])
  expect places(nest) == [(1664, 1664)]
  var opened = Frame.open(model, stack, 1664)
  opened.add(edit stack, :vector, floor: 0)
  expect nest.leave(stack) fails Overrun { level: 1, bytes: 256 }
}

// Together they take 224 bytes, so whichever is added last goes below the header.
test "room is still kept for small sets that don't all fit in the spare area" {
  var nest = roomy_nest(), stack = new_stack()
  _ = nest.enter(task(1), edit stack, room_for: [:matrix, :float, :counter])
  expect places(nest) == [(1664, 1408)]
  for set in [RegisterSet.matrix, :counter, :float] { nest.add(edit stack, 1, set) }
  expect nest.open(stack, 1).start() == 1536
}

// These take 176 bytes, but a matrix that's added after the masks is padded by 48.
test "room is still kept for small sets if padding could push one out" {
  wider = Model { ..model, vector_width: 80 }
  var nest = Nest.new(wider, floor: 0, top: 2048, max_depth: 8), stack = new_stack()
  _ = nest.enter(task(1, on: wider), edit stack, room_for: [:matrix, :counter, :mask])
  expect places(nest) == [(1664, 1408)]
  for set in [RegisterSet.mask, :matrix, :counter] { nest.add(edit stack, 1, set) }
  expect nest.open(stack, 1).start() == 1632
}

// Sets that weren't named.

test "a set that no room was kept for is added only if it fits" {
  var nest = new_nest(), stack = new_stack()
  _ = nest.enter(task(1), edit stack)
  _ = nest.enter(task(2), edit stack)
  before = stack
  expect nest.add(edit stack, 1, :vector) fails NoRoom { missing: 256 }
  expect stack == before

  nest.add(edit stack, 1, :float)
  expect nest.open(stack, 1).has(:float)
  expect nest.add(edit stack, 3, :float) fails NoSuchLevel { level: 3 }
  expect nest.unwind(3) fails NoSuchDepth { depth: 3 }
}

test "the innermost level can't grow past its limit either, since its handler's data lies there" {
  var nest = new_nest(), stack = new_stack()
  _ = nest.enter(task(1), edit stack, room_for: [:float, :matrix])
  expect nest.add(edit stack, 1, :vector) fails NoRoom { missing: 256 }
}

test "an inner handler adds sets to an outer level, where unnamed ones can crowd out a named one" {
  var nest = roomy_nest(), stack = new_stack()
  _ = nest.enter(task(1), edit stack, room_for: [:vector, :matrix])
  _ = nest.enter(task(2), edit stack, lowest_used: 1300)
  expect places(nest) == [(1664, 1408), (896, 896)]
  before = stack
  for set in [RegisterSet.float, :counter, :matrix] { nest.add(edit stack, 1, set) }
  expect nest.add(edit stack, 1, :vector) fails NoRoom { missing: 64 }
  nest.add(edit stack, 1, :mask)
  outer = nest.open(stack, 1)
  expect outer.start() == 1600 and nest.limit(1) == 1408

  value = List.filled_by(8, at => u8(at + 1))
  outer.write(edit stack, :matrix, 7, value)
  expect stack[..1408] == before[..1408]

  expect nest.leave(stack) == task(2)
  expect nest.leave(stack) == edited(task(1), :matrix, 7, value)
}

// What the room holds.

// Nothing clears the stack, as README.md says.
test "kept room holds an earlier task's registers, which only a hand-written entry brings back" {
  var nest = roomy_nest(), stack = new_stack()
  _ = nest.enter(one_vector, edit stack)
  if each(true, false) { _ = nest.leave(stack) } else { nest.unwind(0) }
  _ = nest.enter(task(1), edit stack, room_for: [:vector])
  expect places(nest) == [(1664, 1408)] and stack[1424..1440] == "sixteen bytes...".bytes

  if each(true, false) {
    nest.add(edit stack, 1, :vector)
    expect nest.leave(stack) == task(1)
  } else {
    write_vectors_entry(edit stack, 1664)
    expect nest.leave(stack) == one_vector
  }
}
