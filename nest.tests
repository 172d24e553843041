// The sets' sizes are matrix 64, vector 256, float 128, counter 32 and mask 16.
const model = Model { has_float: true, has_counter: true, vector_width: 16, matrix_width: 8 }

fn new_stack() -> List<u8> { List.filled(2048, u8(0xaa)) }

fn new_nest() -> Nest { Nest.new(model, floor: 256, top: 2048, max_depth: 3) }

// A task that has filled each of these sets.
fn task(pc: u8, sets: [RegisterSet] = []) -> Registers {
  var registers = Registers.new(model)
  registers.pc = pc
  for set in sets { registers.edit_set(set).fill(pc) }
  registers
}

// Each level's header and limit, outermost first.
fn Nest.places(self) -> List<(Int, Int)> {
  var places = List<(Int, Int)>()
  for level in 1..=@depth { places.push((@header(level), @limit(level))) }
  places
}

test "each level is saved below the one before, until the nest is full" {
  var nest = new_nest(), stack = new_stack()
  expect nest.enter(task(1), edit stack) == 1
  expect nest.enter(task(2, [:vector]), edit stack) == 2
  expect nest.enter(task(3), edit stack) == 3
  before = stack
  expect nest.enter(task(4), edit stack) fails NestFull { max_depth: 3 }
  expect nest.places() == [(1664, 1664), (1280, 1024), (640, 640)] and stack == before
}

test "a level's frame is the one that save writes" (sets: [RegisterSet], slack: u8) {
  var nest = new_nest(), stack = new_stack(), expected = new_stack()
  _ = nest.enter(task(1, sets), edit stack, room_for: [:vector], lowest_used: 2048 - Int(slack))
  receipt = regframe.save(task(1, sets), edit expected, 2048 - Int(slack))
  expect stack == expected and nest.header(1) == receipt.header
}

test "a level goes below the lowest of the top, the last limit and the handler's data" {
  var nest = new_nest(), stack = new_stack()
  _ = nest.enter(task(1), edit stack, room_for: [:vector, :matrix], lowest_used: Int.max_value())
  _ = nest.enter(task(2), edit stack, lowest_used: 1300)
  _ = nest.enter(task(3), edit stack, lowest_used: 1300)
  expect nest.places() == [(1664, 1344), (896, 896), (512, 512)]
}

// The frame starts at 1632. The counters are in it already, so room is kept only for the masks.
test "room is kept once for each named set that's omitted, and has to be above the floor" {
  var stack = new_stack()
  a = task(1, [:matrix, :float, :counter])
  named: List<RegisterSet> = [:counter, :mask, :mask]
  var nest = Nest.new(model, floor: 1540, top: 2048, max_depth: 3)
  expect nest.enter(a, edit stack, room_for: named) fails NoRoom { missing: 4 }
  expect nest.depth == 0 and stack == new_stack()

  nest = Nest.new(model, floor: 1536, top: 2048, max_depth: 3)
  _ = nest.enter(a, edit stack, room_for: named)
  expect nest.places() == [(1664, 1536)]
}

test "entering is refused for a full nest, then for an address outside the stack, then for room" {
  var stack = new_stack()
  var full = Nest.new(model, floor: 5000, top: 2049, max_depth: 0)
  expect full.enter(task(1), edit stack) fails NestFull { max_depth: 0 }

  var nest = Nest.new(model, floor: 5000, top: 2049, max_depth: 1)
  expect nest.enter(task(1), edit stack) fails OutsideStack { top: 2049 }
  for address in [-1, Int.min_value()] {
    expect nest.enter(task(1), edit stack, lowest_used: address) fails OutsideStack(outside)
      and outside.top == address
  }

  expect nest.enter(task(1), edit stack, lowest_used: 2048) fails NoRoom { missing: 3336 }
  expect nest.depth == 0 and stack == new_stack()
}

test "a limit that would be below address 0 is counted from the floor" {
  var nest = new_nest(), stack = new_stack()
  expect nest.enter(task(1, [:vector]), edit stack, lowest_used: 1) fails NoRoom { missing: 896 }
}

test "a greatest depth that the stack can't reach costs nothing" {
  var nest = Nest.new(model, floor: 128, top: 2048, max_depth: 1 << 56), stack = new_stack()
  for level in 1..=5 { expect nest.enter(task(1), edit stack) == level }
  expect nest.enter(task(1), edit stack) fails NoRoom { missing: 384 }
}

test "a level that isn't there has no header or limit" {
  var nest = new_nest(), stack = new_stack()
  _ = nest.enter(task(1), edit stack)
  level = each(Int.min_value(), -1, 0, 2, 4, Int.max_value())
  expect nest.header(level) fails NoSuchLevel(missing) and missing.level == level
  expect nest.limit(level) fails NoSuchLevel(_)
}

test "each of a nest's refusals says what's wrong" {
  expect "{NestFull { max_depth: 3 }}" == "the nest is full, at depth 3"
  expect "{NoSuchLevel { level: 4 }}" == "the nest has no level 4"
}
