// Floors and limits at the extremes, below 0 or far above the stack.
import ./helpers { model, new_nest, new_stack, places, task }
import ./regframe { Frame, Nest, NestEmpty, NoRoom, OutsideStack, Overrun, RegisterSet }

// A Frame's floor.

test "a floor below 0 counts as 0" {
  var stack = new_stack()
  receipt = regframe.save(task(1), edit stack, 512)
  expect receipt.header == 128
  var frame = if each(true, false) {
    regframe.open(receipt, stack)
  } else {
    Frame.open(model, stack, 128)
  }

  floor = each(-128, -1, Int.min_value())
  frame.add(edit stack, :float, floor)
  expect frame.address_of(:float, 0) == 384

  before = stack
  expect frame.add(edit stack, :vector, floor) fails NoRoom { missing: 128 }
  expect stack == before

  frame.add(edit stack, :matrix, floor)
  frame.add(edit stack, :counter, floor)
  expect frame.start() == 96 and regframe.restore(receipt, stack) == task(1)
}

test "a level's Frame counts a floor below 0 as 0, and not as the level's limit" {
  var nest = Nest.new(model, floor: 0, top: 512, max_depth: 8), stack = new_stack()
  _ = nest.enter(task(1), edit stack)
  expect places(nest) == [(128, 128)]
  expect nest.add(edit stack, 1, :vector) fails NoRoom { missing: 256 }

  var opened = nest.open(stack, 1)
  expect opened.add(edit stack, :vector, floor: -1000) fails NoRoom { missing: 128 }
  for set in [RegisterSet.float, :matrix, :counter] { opened.add(edit stack, set, floor: -1000) }
  expect opened.start() == 96
  expect nest.leave(stack) fails Overrun { level: 1, bytes: 32 }
  expect nest.depth == 1
}

test "a floor far above the stack is refused, by no more than the greatest Int" {
  var stack = new_stack(512)
  var frame = regframe.open(regframe.save(task(1), edit stack, 512), stack)
  most = Int.max_value()
  frame.add(edit stack, :float, floor: most)
  expect frame.add(edit stack, :vector, floor: most - 129) fails NoRoom(short)
    and short.missing == most - 1
  expect frame.add(edit stack, :vector, floor: most) fails NoRoom(short) and short.missing == most
}

// A nest's floor.

test "a nest's floor counts as 0 if it's below that" {
  floor = each(-1000, -1, Int.min_value())
  var nest = Nest.new(model, floor, top: 512, max_depth: 8), stack = new_stack()
  expect nest.floor == 0
  _ = nest.enter(task(1), edit stack)
  expect places(nest) == [(128, 128)]
  expect nest.enter(task(1), edit stack) fails NoRoom { missing: 256 }
  expect nest.leave(stack) == task(1)
}

test "a limit that would be below address 0 is counted from the floor" {
  var nest = new_nest(), stack = new_stack()
  expect nest.enter(task(1, [:vector]), edit stack, lowest_used: 1) fails NoRoom { missing: 896 }
}

test "a nest whose floor and top are below 0 can be made, and stays empty" {
  top = each(-1, Int.min_value())
  var nest = Nest.new(model, floor: -5, top, max_depth: 8), stack = new_stack()
  expect nest.enter(task(1), edit stack) fails OutsideStack(outside) and outside.top == top
  expect stack == new_stack()
  expect nest.leave(stack) fails NestEmpty {}
}

test "a floor far above the stack refuses an entry, by no more than the greatest Int" {
  most = Int.max_value()
  var nest = Nest.new(model, floor: most, top: 2048, max_depth: 8), stack = new_stack()
  expect nest.floor == most
  expect nest.enter(task(1), edit stack) fails NoRoom(short) and short.missing == most - 1664
  expect nest.enter(task(1), edit stack, lowest_used: 0) fails NoRoom(short)
    and short.missing == most
}
