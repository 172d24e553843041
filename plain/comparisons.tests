// Compares the package with the plain versions of a frame and a nest, which are beside this file.
import regframe { Frame, Model, Nest, RegisterSet }
import ./plain_frame { Plain, Step, old_byte, run_task }
import ./plain_nest { Change, PlainNest, greatest_depth }

// The plain version is too slow for the widest matrices, which test/every_model.stet covers.
type NarrowModel = Model where (it.matrix_width else 0) <= 32

test "saving, editing and restoring agree with the plain version" (
  model: NarrowModel,
  task_steps: List<Step>,
  handler_steps: List<Step>,
  slack: u8,
) {
  var (task, plain) = run_task(model, task_steps)
  var stack = List.filled(6400 + Int(slack), old_byte)
  header = (stack.size - 384) / 64 * 64
  receipt = regframe.save(task, edit stack, stack.size)
  expect receipt.header == header and stack == plain.stack(stack.size, header)
  expect regframe.restore(receipt, stack) == task

  var frame = Frame.open(model, stack, header)
  for step in handler_steps {
    match step {
      :set_core(number, value) => {
        plain.core[number] = value
        frame.write_core(
          edit stack,
          match number {
            0 => :pc
            1 => :status
            else => :general(number - 2)
          },
          value,
        )
      }
      :poke(name, pick, byte) => if plain.order.has(name) {
        (number, value) = plain.sets[name].poke(pick, byte)
        frame.write(edit stack, name, number, value)
      }
      :add(name) => if plain.sets.has(name) {
        plain.order.push_unique(name)
        frame.add(edit stack, name, floor: 0)
      }
    }
  }

  expect stack == plain.stack(stack.size, header)
  expect frame.end() - frame.start() == plain.frame().size
  if plain.core[1] / 256 == task.status / 256 {
    expect plain.matches(regframe.restore(receipt, stack))
  } else {
    expect regframe.restore(receipt, stack) fails regframe.PrivilegedChange { .. }
  }
}

type Handler = first | second
type Action = add(RegisterSet, Floor) | poke(RegisterSet, u16, u8) | set_pc(u64) | reopen
type Floor = bottom | exact_fit | one_short | above_the_frame

// Each reads and writes every set that's in the frame, whichever of them added it.
test "two handlers that take turns agree with the plain version" (
  model: NarrowModel,
  task_steps: List<Step>,
  turns: List<(Handler, Action)>,
) {
  var (task, plain) = run_task(model, task_steps)
  var stack = List.filled(regframe.max_frame_size(model), old_byte)
  receipt = regframe.save(task, edit stack, stack.size)
  header = receipt.header
  var frames = List.filled(2, Frame.open(model, stack, header))
  for (handler, action) in turns {
    edit frame = frames[Int(handler)]
    match action {
      :add(name, choice) => if plain.sets.has(name) {
        start = plain.with_set(name).start(header)
        floor = match choice {
          :bottom => 0
          :exact_fit => start
          :one_short => start + 1
          :above_the_frame => stack.size
        }

        _ = plain.add_beside(name, header, floor, () => frame.add(edit stack, name, floor))
      }
      :poke(name, pick, byte) => if plain.order.has(name) {
        (number, value) = plain.sets[name].poke(pick, byte)
        frame.write(edit stack, name, number, value)
      } else if plain.sets.get(name) is some(set) {
        expect frame.write(edit stack, name, 0, set.bytes[..set.width]) fails regframe.Omitted {
          ..,
        }
      }
      :set_pc(value) => {
        plain.core[0] = value
        frame.write_core(edit stack, :pc, value)
      }
      :reopen => frame = Frame.open(model, stack, header)
    }

    expect stack == plain.stack(stack.size, header)
    expect frames.all(reader => plain.is_read_by(reader, stack))
  }

  expect plain.matches(regframe.restore(receipt, stack))
}

// The stack is nearly full, so many of the sets would start below address 0.
test "adding with any floor agrees with the plain version" (
  model: NarrowModel,
  task_steps: List<Step>,
  slack: u8,
  adds: List<(RegisterSet, Int)>,
) {
  var (task, plain) = run_task(model, task_steps)
  var stack = List.filled(plain.frame().size.round_up(64) + slack, old_byte)
  receipt = regframe.save(task, edit stack, stack.size)
  var frame = regframe.open(receipt, stack)
  for (name, floor) in adds {
    if not plain.sets.has(name) { continue }
    _ = plain.add_beside(name, receipt.header, floor, () => frame.add(edit stack, name, floor))
    expect stack == plain.stack(stack.size, receipt.header)
  }
}

type Opening = by_address | with_receipt | through_nest
type Mishap = add(Opening, RegisterSet) | drop(RegisterSet) | reopen(Opening)

// A drop is an older handler rebuilding the frame without that set, which can move the others.
test "frames that lose sets agree with the plain version, however they were opened" (
  model: NarrowModel,
  task_steps: List<Step>,
  mishaps: List<Mishap>,
) {
  (task, saved) = run_task(model, task_steps)
  var plain = copy saved, stack = List.filled(regframe.max_frame_size(model), old_byte)
  var nest = Nest.new(model, floor: 0, top: stack.size, max_depth: 1)
  _ = nest.enter(task, edit stack, room_for: plain.sets.keys())
  receipt = regframe.save(task, edit stack, stack.size)  // This writes the same frame again.
  header = receipt.header
  var frames = [
    Frame.open(model, stack, header),
    regframe.open(receipt, stack),
    nest.open(stack, 1),
  ]
  for mishap in mishaps {
    match mishap {
      :add(opening, name) => if plain.sets.has(name) {
        edit frame = frames[Int(opening)]
        if opening is not :by_address and saved.order.has(name) and not plain.order.has(name) {
          expect frame.add(edit stack, name, floor: 0) fails :lost_set(lost) and lost == name
        } else {
          frame.add(edit stack, name, floor: 0)
          plain.order.push_unique(name)
        }
      }
      :drop(name) => if edit plain.sets.get(name) is some(set) {
        set.bytes.fill(set.initial)
        plain.order.retain(other => other != name)
        stack = plain.stack(stack.size, header)
      }
      :reopen(:by_address) => frames[0] = Frame.open(model, stack, header)
      :reopen(:with_receipt) => frames[1] = regframe.open(receipt, stack)
      :reopen(:through_nest) => if plain.start(header) >= nest.limit(1) {
        frames[2] = nest.open(stack, 1)
      }
    }

    expect stack == plain.stack(stack.size, header)
  }

  if saved.order.all(name => plain.depth_of(name) == saved.depth_of(name)) {
    expect plain.matches(regframe.restore(receipt, stack))
  } else {
    expect regframe.restore(receipt, stack) fails :lost_set(_)
  }
}

// The orders give padding in each area, free space in the header, and a full directory.
test "a flipped bit changes only the register that it's in, or else the frame is refused" {
  model = Model { has_float: true, has_counter: true, vector_width: 16, matrix_width: 8 }
  var plain = Plain.new(model)
  orders: List<List<RegisterSet>> = [
    [],
    [:counter, :matrix],
    [:float, :matrix, :mask, :vector, :counter],
  ]
  plain.order = orders[each(0..orders.size)]
  var stack = plain.stack(1024, 640)
  uses = plain.frame().map(pair => pair.1)

  // The task used no set, so only the frame's own bytes can show the damage.
  receipt = regframe.Receipt { model, start: 640, header: 640, status: 0, offsets: [0; 5] }
  start = 1024 - uses.size
  bit = u8(1) << each(0..8)
  for offset, use in uses {
    stack[start + offset] ^= bit
    var expected = copy plain
    match use {
      :structure => expect regframe.restore(receipt, stack) fails regframe.Malformed(_)
      :core(9..=15) => expect regframe.restore(receipt, stack) fails regframe.PrivilegedChange {
        ..,
      }
      :core(at) => {
        expected.core[at / 8] ^= u64(bit) << (8 * (at % 8))
        expect expected.matches(regframe.restore(receipt, stack))
      }
      :register(name, at) => {
        expected.sets[name].bytes[at] ^= bit
        expect expected.matches(regframe.restore(receipt, stack))
      }
    }

    stack[start + offset] ^= bit
  }
}

type LevelNumber = Int where 0 <= it <= greatest_depth

type NestFloor = Int where -256 <= it < 256

type Event =
  | enter(List<Step>, List<RegisterSet>, i8?)
  | change(LevelNumber, List<Change>)
  | leave
  | unwind(LevelNumber)

// The first levels are entered at once, so that most events find several there.
test "a nest agrees with the plain version" (
  model: NarrowModel,
  floor: NestFloor,
  top_gap: i8,
  first_levels: List<(List<Step>, List<RegisterSet>)>,
  events: List<Event>,
) {
  var stack = List.filled(2 * regframe.max_frame_size(model) + 1024, old_byte)
  top = stack.size - 64 - top_gap
  var nest = Nest.new(model, floor, top, greatest_depth)
  var plain = PlainNest { floor: max(floor, 0), top, stack }
  for (steps, named) in first_levels { plain.enter(edit nest, edit stack, steps, named, none) }
  for event in events {
    match event {
      :enter(steps, named, bytes) => plain.enter(edit nest, edit stack, steps, named, bytes)
      :change(number, changes) => for change in changes {
        plain.change(nest, edit stack, number, change)
      }
      :leave => plain.leave(edit nest, stack)
      :unwind(depth) => if depth <= plain.levels.size {
        nest.unwind(depth)
        plain.levels.truncate(depth)
      } else {
        expect nest.unwind(depth) fails regframe.NoSuchDepth(_)
      }
    }

    expect stack == plain.stack and nest.depth == plain.levels.size
    for at, level in plain.levels {
      expect nest.header(at + 1) == level.header and nest.limit(at + 1) == level.limit
    }
  }

  while not plain.levels.is_empty() {
    depth = plain.levels.size - 1
    plain.leave(edit nest, stack)
    nest.unwind(depth)
    plain.levels.truncate(depth)
  }
}
