// Frames that have lost a set that was saved in them.
import ./helpers {
  model, new_nest, new_stack, one_vector, places, roomy_nest, task, wide, wipe_sets,
}
import ./regframe { Frame, Malformed, RegisterSet }

// Restoring refuses them.

test "a lost directory entry is noticed" {
  var stack = new_stack()
  sets = RegisterSet.all.filter(_ => each(false, true))
  receipt = regframe.save(task(1, sets, wide), edit stack, 2048)
  for entry in 0..sets.size {
    var damaged = copy stack
    damaged.store_le64(receipt.header + 152 + 8 * entry, 0)
    expect regframe.restore(receipt, damaged) fails Malformed(_)
  }
}

test "a frame that has lost the entry for masks that are all zero is refused" {
  var saved = task(1, on: wide), stack = new_stack(384)
  saved.edit_set(:mask).fill(0)
  receipt = regframe.save(saved, edit stack, 384)
  stack.store_le64(152, 0)
  expect regframe.restore(receipt, stack) fails :lost_set(:mask)
}

// On this model both sets have 32 bytes, and their ids are 4 and 5.
test "a frame in which one flipped bit has turned the counters into masks is refused" {
  var stack = new_stack(384)
  receipt = regframe.save(task(1, [:counter], wide), edit stack, 384)
  stack[152] ^= 1
  expect regframe.restore(receipt, stack) fails :lost_set(:counter)
}

test "a frame that's been given the older header's zeros in place of its sets is refused" {
  var stack = new_stack(), live = task(1, [:mask], wide)
  receipt = regframe.save(task(1, [:vector, :float], wide), edit stack, 2048)
  wipe_sets(edit stack, receipt.header)
  expect regframe.restore_into(edit live, receipt, stack) fails :lost_set(:vector)
  expect live == task(1, [:mask], wide)
}

test "a frame in which two sets of one size have traded ids is refused" {
  var stack = new_stack(384)
  receipt = regframe.save(task(1, [:counter, :mask], wide), edit stack, 384)
  stack.swap(152, 160)
  expect regframe.restore(receipt, stack) fails :lost_set(:counter)
}

// Adding through a Frame.

test "a frame that's opened with its receipt refuses a lost set, even where there's no room" {
  var stack = new_stack()
  receipt = regframe.save(one_vector, edit stack, 2048)
  var frame = regframe.open(receipt, stack)
  wipe_sets(edit stack, 1664)
  if each(false, true) { frame = regframe.open(receipt, stack) }

  before = stack
  expect frame.add(edit stack, :vector, floor: each(0, 1664)) fails :lost_set(:vector)
  expect stack == before
  expect regframe.restore(receipt, stack) fails :lost_set(:vector)

  // Other damage comes first.
  stack[2047] = 1
  expect frame.add(edit stack, :vector, floor: 0) fails :stray_bytes
  expect regframe.open(receipt, stack) fails :stray_bytes
}

test "a frame that's opened by its address alone adds a lost set back, as README.md says" {
  var stack = new_stack()
  receipt = regframe.save(one_vector, edit stack, 2048)
  wipe_sets(edit stack, 1664)
  var frame = Frame.open(model, stack, 1664)
  frame.add(edit stack, :vector, floor: 0)
  expect regframe.restore(receipt, stack) == task(1)
}

test "adding a saved set that has moved succeeds, but the frame is still refused" {
  var stack = new_stack(), saved = task(1)
  saved.edit_set(:float)[0] = 1
  saved.edit_set(:counter)[0] = 1
  receipt = regframe.save(saved, edit stack, 2048)
  var frame = regframe.open(receipt, stack)
  expect frame.address_of(:float, 0) == 1920 and frame.address_of(:counter, 0) == 1888

  saved.reset(:float)
  _ = regframe.save(saved, edit stack, 2048)
  before = stack
  frame.add(edit stack, :counter, floor: 0)
  expect frame.address_of(:counter, 0) == 2016
  expect frame.add(edit stack, :float, floor: 0) fails :lost_set(:float)
  expect stack == before
  expect regframe.restore(receipt, stack) fails :lost_set(:float)
}

// In a nest.

test "adding a saved set that was lost doesn't hide the loss" {
  var nest = new_nest(), stack = new_stack()
  _ = nest.enter(task(1, [:vector]), edit stack)
  wipe_sets(edit stack, 1664)
  before = stack
  expect nest.add(edit stack, 1, :vector) fails :lost_set(:vector)
  expect stack == before

  nest.add(edit stack, 1, :float)
  expect not nest.open(stack, 1).has(:vector)
  expect nest.leave(stack) fails :lost_set(:vector)
}

test "a Frame that a nest opened doesn't hide a loss either, before or after the opening" {
  var nest = roomy_nest(), stack = new_stack()
  _ = nest.enter(one_vector, edit stack)
  expect places(nest) == [(1664, 1408)]
  var opened = nest.open(stack, 1)
  wipe_sets(edit stack, 1664)
  if each(false, true) { opened = nest.open(stack, 1) }

  before = stack
  expect opened.add(edit stack, :vector, floor: 0) fails :lost_set(:vector)
  expect stack == before

  opened.add(edit stack, :float, floor: 0)
  expect opened.add(edit stack, :vector, floor: 0) fails :lost_set(:vector)
  expect nest.leave(stack) fails :lost_set(:vector)
  expect nest.depth == 1
}

test "a level that has lost a set keeps its place until it's dropped, and then leaves no trace" {
  var nest = roomy_nest(), stack = new_stack()
  _ = nest.enter(one_vector, edit stack)
  wipe_sets(edit stack, 1664)
  _ = nest.enter(task(1), edit stack)
  expect places(nest) == [(1664, 1408), (1024, 1024)]
  expect nest.leave(stack) == task(1)
  expect nest.leave(stack) fails :lost_set(:vector)

  nest.unwind(0)
  _ = nest.enter(one_vector, edit stack)
  expect places(nest) == [(1664, 1408)]
  expect nest.leave(stack) == one_vector
}
