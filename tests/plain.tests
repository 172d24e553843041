// Compares the package with a slow, plain version of the format, which shares no code with it.
import regframe {
  Frame, Malformed, Model, Nest, NoRoom, NoSuchLevel, Overrun, RegisterSet, Registers,
}

data PlainSet { id: Int, width: Int, alignment: Int, initial: u8, bytes: List<u8> }

// The core registers are pc, status and then the general ones. `order` is the sets in the frame.
data Plain { core: List<u64>, sets: Map<RegisterSet, PlainSet>, order: List<RegisterSet> = [] }

fn Plain.new(model: Model) -> Plain {
  matrix = model.matrix_width else 0
  vector = model.vector_width else 0
  rows: List<(RegisterSet, Int, Int, Int, Int, u8)> = [
    (:matrix, 1, matrix, matrix, 64, 0),
    (:vector, 2, 16, vector, 64, 0),
    (:float, 3, 16, if model.has_float { 8 } else { 0 }, 16, 0),
    (:counter, 4, 4, if model.has_counter { 8 } else { 0 }, 16, 0),
    (:mask, 5, 8, vector / 8, 16, 0xff),
  ]

  var sets = Map<RegisterSet, PlainSet>()
  for (set, id, count, width, alignment, initial) in rows {
    if width == 0 { continue }
    sets[set] = PlainSet {
      id,
      width,
      alignment,
      initial,
      bytes: List.filled(count * width, initial),
    }
  }

  Plain { core: List.filled(18, u64(0)), sets }
}

// What a byte of a frame is for.
type Use = structure | core(Int) | register(RegisterSet, Int)

// Returns the frame's bytes, lowest address first, each with its use.
fn Plain.frame(self) -> List<(u8, Use)> {
  zero: (u8, Use) = (0, :structure)
  var spare = List<(u8, Use)>(), overflow = List<(u8, Use)>(), directory = List<u8>()
  for name in @order {
    set = @sets[name]
    var block = List<(u8, Use)>()
    for at, byte in set.bytes { block.push((byte, :register(name, at))) }
    is_small = spare.size + block.size <= 192
    edit area = if is_small { spare } else { overflow }
    while (block.size + area.size) % set.alignment != 0 { block.push(zero) }
    area = block + area
    directory.push(u8(set.id))
    directory.extend(u32(set.bytes.size).le_bytes()[..3])
    directory.put_le32(u32.wrap(if is_small { 384 - area.size } else { -area.size }))
  }

  var frame = copy overflow
  for byte in concat(["FRAM", u32(overflow.size).le_bytes()]) { frame.push((byte, :structure)) }
  for number, value in @core {
    for at, byte in value.le_bytes() { frame.push((byte, :core(8 * number + at))) }
  }

  for byte in directory { frame.push((byte, :structure)) }
  frame.grow_to(overflow.size + 384 - spare.size, zero)
  frame + spare
}

// The frame's lowest address.
fn Plain.start(self, header: Int) -> Int { header + 384 - @frame().size }

fn Plain.with_set(self, name: RegisterSet) -> Plain {
  Plain { ..self, order: if @order.has(name) { @order } else { @order + [name] } }
}

// Adds a set if there's room above the floor, and returns whether there was. `add` makes the
// package's call, which has to succeed too, or else be refused by the right number of bytes.
fn Plain.add_beside(
  edit self,
  name: RegisterSet,
  header: Int,
  floor: Int,
  add: fn() fails NoSuchLevel | Malformed | Overrun | NoRoom,
) -> Bool {
  grown = @with_set(name)
  start = grown.start(header)
  if (0 <= start and floor <= start) or start == @start(header) {
    add()
    self = grown
    return true
  }

  expect add() fails NoRoom(short)
    and short.missing == (max(floor, 0).checked_sub(start) else Int.max_value())
  false
}

const old_byte: u8 = 0xaa

fn Plain.stack(self, size: Int, header: Int) -> List<u8> {
  frame = @frame().map(pair => pair.0)
  List.filled(header + 384 - frame.size, old_byte)
    + frame
    + List.filled(size - header - 384, old_byte)
}

fn Plain.matches(self, registers: Registers) -> Bool {
  var core: List<u64> = [registers.pc, registers.status]
  core.extend(registers.general)
  core == @core and @sets.all((name, set) => {
    var bytes = List<u8>()
    for number in 0..set.bytes.size / set.width { bytes.extend(registers.read(name, number)) }
    bytes == set.bytes
  })
}

fn Plain.is_read_by(self, frame: Frame, stack: [u8]) -> Bool {
  frame.read_core(stack, :pc) == @core[0] and @sets.all((name, set) => {
    var bytes = List<u8>()
    for number in 0..set.bytes.size / set.width { bytes.extend(frame.read(stack, name, number)) }
    bytes == set.bytes
  })
}

// Sets one byte, and returns the number and the new value of the register that it's in.
fn PlainSet.poke(edit self, pick: u16, byte: u8) -> (Size, List<u8>) {
  at = Int(pick) % @bytes.size
  @bytes[at] = byte
  (at / @width, copy @bytes[at / @width * @width..][..@width])
}

type CoreNumber = Int where 0 <= it < 18
type Step = set_core(CoreNumber, u64) | poke(RegisterSet, u16, u8) | add(RegisterSet)

// Takes the steps in both, as the task would before it's interrupted.
fn run_task(model: Model, steps: [Step]) -> (Registers, Plain) {
  var task = Registers.new(model), plain = Plain.new(model)
  for step in steps {
    match step {
      :set_core(number, value) => {
        plain.core[number] = value
        match number {
          0 => task.pc = value
          1 => task.status = value
          else => task.general[number - 2] = value
        }
      }
      :poke(name, pick, byte) => if edit plain.sets.get(name) is some(set) {
        (number, value) = set.poke(pick, byte)
        task.write(name, number, value)
      }
      :add(_) => {}
    }
  }

  for name, set in plain.sets {
    if set.bytes.any(byte => byte != set.initial) { plain.order.push(name) }
  }

  (task, plain)
}

// The plain version is too slow for the widest matrices, which test/every_model.stet covers.
type NarrowModel = Model where (it.matrix_width else 0) <= 32

test "saving, editing and restoring agree with the plain version" (
  model: NarrowModel,
  task_steps: List<Step>,
  handler_steps: List<Step>,
  slack: u8,
) {
  var (task, plain) = run_task(model, task_steps)
  var stack = List.filled(6400 + Int(slack), old_byte)
  header = (stack.size - 384) / 64 * 64
  receipt = regframe.save(task, edit stack, stack.size)
  expect receipt.header == header and stack == plain.stack(stack.size, header)
  expect regframe.restore(receipt, stack) == task

  var frame = Frame.open(model, stack, header)
  for step in handler_steps {
    match step {
      :set_core(number, value) => {
        plain.core[number] = value
        frame.write_core(
          edit stack,
          match number {
            0 => :pc
            1 => :status
            else => :general(number - 2)
          },
          value,
        )
      }
      :poke(name, pick, byte) => if plain.order.has(name) {
        (number, value) = plain.sets[name].poke(pick, byte)
        frame.write(edit stack, name, number, value)
      }
      :add(name) => if plain.sets.has(name) {
        plain.order.push_unique(name)
        frame.add(edit stack, name, floor: 0)
      }
    }
  }

  expect stack == plain.stack(stack.size, header)
  expect frame.end() - frame.start() == plain.frame().size
  if plain.core[1] / 256 == task.status / 256 {
    expect plain.matches(regframe.restore(receipt, stack))
  } else {
    expect regframe.restore(receipt, stack) fails regframe.PrivilegedChange { .. }
  }
}

type Handler = first | second
type Action = add(RegisterSet, Floor) | poke(RegisterSet, u16, u8) | set_pc(u64) | reopen
type Floor = bottom | exact_fit | one_short | above_the_frame

// Each reads and writes every set that's in the frame, whichever of them added it.
test "two handlers that take turns agree with the plain version" (
  model: NarrowModel,
  task_steps: List<Step>,
  turns: List<(Handler, Action)>,
) {
  var (task, plain) = run_task(model, task_steps)
  var stack = List.filled(regframe.max_frame_size(model), old_byte)
  receipt = regframe.save(task, edit stack, stack.size)
  header = receipt.header
  var frames = List.filled(2, Frame.open(model, stack, header))
  for (handler, action) in turns {
    edit frame = frames[Int(handler)]
    match action {
      :add(name, choice) => if plain.sets.has(name) {
        start = plain.with_set(name).start(header)
        floor = match choice {
          :bottom => 0
          :exact_fit => start
          :one_short => start + 1
          :above_the_frame => stack.size
        }

        _ = plain.add_beside(name, header, floor, () => frame.add(edit stack, name, floor))
      }
      :poke(name, pick, byte) => if plain.order.has(name) {
        (number, value) = plain.sets[name].poke(pick, byte)
        frame.write(edit stack, name, number, value)
      } else if plain.sets.get(name) is some(set) {
        expect frame.write(edit stack, name, 0, set.bytes[..set.width]) fails regframe.Omitted {
          ..,
        }
      }
      :set_pc(value) => {
        plain.core[0] = value
        frame.write_core(edit stack, :pc, value)
      }
      :reopen => frame = Frame.open(model, stack, header)
    }

    expect stack == plain.stack(stack.size, header)
    expect frames.all(reader => plain.is_read_by(reader, stack))
  }

  expect plain.matches(regframe.restore(receipt, stack))
}

// The stack is nearly full, so many of the sets would start below address 0.
test "adding with any floor agrees with the plain version" (
  model: NarrowModel,
  task_steps: List<Step>,
  slack: u8,
  adds: List<(RegisterSet, Int)>,
) {
  var (task, plain) = run_task(model, task_steps)
  var stack = List.filled(plain.frame().size.round_up(64) + slack, old_byte)
  receipt = regframe.save(task, edit stack, stack.size)
  var frame = regframe.open(receipt, stack)
  for (name, floor) in adds {
    if not plain.sets.has(name) { continue }
    _ = plain.add_beside(name, receipt.header, floor, () => frame.add(edit stack, name, floor))
    expect stack == plain.stack(stack.size, receipt.header)
  }
}

type Opening = by_address | with_receipt | through_nest
type Mishap = add(Opening, RegisterSet) | drop(RegisterSet) | reopen(Opening)

// How far below the frame's end a set starts, or none if it's omitted.
fn Plain.depth_of(self, name: RegisterSet) -> Int? {
  frame = @frame()
  frame.size - try frame.find_where(pair => pair.1 == :register(name, 0))
}

// A drop is an older handler rebuilding the frame without that set, which can move the others.
test "frames that lose sets agree with the plain version, however they were opened" (
  model: NarrowModel,
  task_steps: List<Step>,
  mishaps: List<Mishap>,
) {
  (task, saved) = run_task(model, task_steps)
  var plain = copy saved, stack = List.filled(regframe.max_frame_size(model), old_byte)
  var nest = Nest.new(model, floor: 0, top: stack.size, max_depth: 1)
  _ = nest.enter(task, edit stack, room_for: plain.sets.keys())
  receipt = regframe.save(task, edit stack, stack.size)  // This writes the same frame again.
  header = receipt.header
  var frames = [
    Frame.open(model, stack, header),
    regframe.open(receipt, stack),
    nest.open(stack, 1),
  ]
  for mishap in mishaps {
    match mishap {
      :add(opening, name) => if plain.sets.has(name) {
        edit frame = frames[Int(opening)]
        if opening is not :by_address and saved.order.has(name) and not plain.order.has(name) {
          expect frame.add(edit stack, name, floor: 0) fails :lost_set(lost) and lost == name
        } else {
          frame.add(edit stack, name, floor: 0)
          plain.order.push_unique(name)
        }
      }
      :drop(name) => if edit plain.sets.get(name) is some(set) {
        set.bytes.fill(set.initial)
        plain.order.retain(other => other != name)
        stack = plain.stack(stack.size, header)
      }
      :reopen(:by_address) => frames[0] = Frame.open(model, stack, header)
      :reopen(:with_receipt) => frames[1] = regframe.open(receipt, stack)
      :reopen(:through_nest) => if plain.start(header) >= nest.limit(1) {
        frames[2] = nest.open(stack, 1)
      }
    }

    expect stack == plain.stack(stack.size, header)
  }

  if saved.order.all(name => plain.depth_of(name) == saved.depth_of(name)) {
    expect plain.matches(regframe.restore(receipt, stack))
  } else {
    expect regframe.restore(receipt, stack) fails :lost_set(_)
  }
}

// The orders give padding in each area, free space in the header, and a full directory.
test "a flipped bit changes only the register that it's in, or else the frame is refused" {
  model = Model { has_float: true, has_counter: true, vector_width: 16, matrix_width: 8 }
  var plain = Plain.new(model)
  orders: List<List<RegisterSet>> = [
    [],
    [:counter, :matrix],
    [:float, :matrix, :mask, :vector, :counter],
  ]
  plain.order = orders[each(0..orders.size)]
  var stack = plain.stack(1024, 640)
  uses = plain.frame().map(pair => pair.1)

  // The task used no set, so only the frame's own bytes can show the damage.
  receipt = regframe.Receipt { model, start: 640, header: 640, status: 0, offsets: [0; 5] }
  start = 1024 - uses.size
  bit = u8(1) << each(0..8)
  for offset, use in uses {
    stack[start + offset] ^= bit
    var expected = copy plain
    match use {
      :structure => expect regframe.restore(receipt, stack) fails regframe.Malformed(_)
      :core(9..=15) => expect regframe.restore(receipt, stack) fails regframe.PrivilegedChange {
        ..,
      }
      :core(at) => {
        expected.core[at / 8] ^= u64(bit) << (8 * (at % 8))
        expect expected.matches(regframe.restore(receipt, stack))
      }
      :register(name, at) => {
        expected.sets[name].bytes[at] ^= bit
        expect expected.matches(regframe.restore(receipt, stack))
      }
    }

    stack[start + offset] ^= bit
  }
}

// `status` is the one that the level was entered with. `excess` has been added by hand to the
// overflow size in its header, which leaves it malformed.
data PlainLevel {
  task: Plain,
  header: Int,
  limit: Int,
  status: u64,
  kept: List<RegisterSet>,
  excess: u8 = 0,
}

fn PlainLevel.start(self) -> Int { @task.start(@header) }

data PlainNest { floor: Int, top: Int, stack: List<u8>, levels: List<PlainLevel> = [] }

// Copies a level's frame to the stack.
fn PlainNest.store(edit self, number: Int) {
  level = @levels[number - 1]
  start = level.start()
  for at, (byte, _) in level.task.frame() { @stack[start + at] = byte }
  @stack.store_le32(level.header + 4, u32(level.header - start + level.excess))
}

// Whether the frame could grow to more than `size` bytes, as these sets are added in some order.
fn Plain.can_outgrow(self, size: Int, names: [RegisterSet]) -> Bool {
  @frame().size > size or @sets.any((name, _) => {
    names.has(name) and not @order.has(name) and @with_set(name).can_outgrow(size, names)
  })
}

// The bytes from a level's limit to the end of its header. No room is kept for a set that would go
// in the header, unless a named set could then be refused.
fn Plain.level_size(self, named: [RegisterSet]) -> Int {
  saved_size = @frame().size
  var size = saved_size.round_up(64), for_small_sets = 0
  for name, set in @sets {
    if not named.has(name) or @order.has(name) { continue }
    room = (set.bytes.size + 63) / 64 * 64
    if @with_set(name).frame().size == saved_size { for_small_sets += room } else { size += room }
  }

  if for_small_sets > 0 and @can_outgrow(size, named) { size + for_small_sets } else { size }
}

const greatest_depth = 4

fn PlainNest.enter(
  edit self,
  edit nest: Nest,
  edit stack: [u8],
  steps: [Step],
  named: [RegisterSet],
  handler_bytes: i8?,
) {
  (task, plain) = run_task(nest.model, steps)
  kept = named.filter(set => plain.sets.has(set))
  free = @levels.last()?.limit else @top
  lowest_used = handler_bytes.map(bytes => free - bytes)
  below = min(@top, min(free, lowest_used else @top))
  header = (below - 384).floor_div(64) * 64
  limit = header + 384 - plain.level_size(kept)
  if @levels.size == greatest_depth {
    expect nest.enter(task, edit stack, kept, lowest_used) fails regframe.NestFull(_)
  } else if below < 0 or below > stack.size {
    expect nest.enter(task, edit stack, kept, lowest_used) fails regframe.OutsideStack(_)
  } else if limit < @floor {
    expect nest.enter(task, edit stack, kept, lowest_used) fails regframe.NoRoom(short)
      and short.missing == @floor - limit
  } else {
    @levels.push(PlainLevel { task: plain, header, limit, status: task.status, kept })
    @store(@levels.size)
    expect nest.enter(task, edit stack, kept, lowest_used) == @levels.size
  }
}

fn PlainNest.leave(edit self, edit nest: Nest, stack: [u8]) {
  if @levels.is_empty() {
    expect nest.leave(stack) fails regframe.NestEmpty(_)
    return
  }

  innermost = @levels[@levels.size - 1]
  changed = (innermost.task.core[1] ^ innermost.status) / 256 * 256
  if innermost.excess > 0 {
    expect nest.leave(stack) fails regframe.Malformed(_)
  } else if @levels.find_where(level => level.start() - level.excess < level.limit) is some(at) {
    level = @levels[at]
    expect nest.leave(stack) fails regframe.Overrun(overrun)
      and overrun.level == at + 1
      and overrun.bytes == level.limit - (level.start() - level.excess)
  } else if changed != 0 {
    expect nest.leave(stack) fails regframe.PrivilegedChange(change) and change.bits == changed
  } else {
    expect innermost.task.matches(nest.leave(stack))
    _ = @levels.pop()
  }
}

type Change = add(RegisterSet) | poke(RegisterSet, u16, u8) | flip_status(u16) | overstate(u8)

fn PlainNest.change(edit self, nest: Nest, edit stack: [u8], number: Int, change: Change) {
  if number < 1 or number > @levels.size {
    expect nest.open(stack, number) fails regframe.NoSuchLevel(_)
    return
  }

  edit level = @levels[number - 1]
  if level.excess > 0 and change is not :overstate(_) {
    expect nest.open(stack, number) fails regframe.Malformed(_)
    return
  }

  match change {
    :add(name) => if level.task.sets.has(name) {
      was_added = level.task.add_beside(
        name,
        level.header,
        level.limit,
        () => nest.add(edit stack, number, name),
      )
      expect was_added or level.task.with_set(name).order.any(set => not level.kept.has(set))
    }
    :poke(name, pick, byte) => if level.task.order.has(name) {
      (register, value) = level.task.sets[name].poke(pick, byte)
      nest.open(stack, number).write(edit stack, name, register, value)
    }
    :flip_status(bits) => {
      level.task.core[1] ^= bits
      nest.open(stack, number).write_core(edit stack, :status, level.task.core[1])
    }
    :overstate(excess) => {
      level.excess = excess
      stack.store_le32(level.header + 4, u32(level.header - level.start() + excess))
    }
  }

  @store(number)
}

type LevelNumber = Int where 0 <= it <= greatest_depth

type NestFloor = Int where -256 <= it < 256

type Event =
  | enter(List<Step>, List<RegisterSet>, i8?)
  | change(LevelNumber, List<Change>)
  | leave
  | unwind(LevelNumber)

// The first levels are entered at once, so that most events find several there.
test "a nest agrees with the plain version" (
  model: NarrowModel,
  floor: NestFloor,
  top_gap: i8,
  first_levels: List<(List<Step>, List<RegisterSet>)>,
  events: List<Event>,
) {
  var stack = List.filled(2 * regframe.max_frame_size(model) + 1024, old_byte)
  top = stack.size - 64 - top_gap
  var nest = Nest.new(model, floor, top, greatest_depth)
  var plain = PlainNest { floor: max(floor, 0), top, stack }
  for (steps, named) in first_levels { plain.enter(edit nest, edit stack, steps, named, none) }
  for event in events {
    match event {
      :enter(steps, named, bytes) => plain.enter(edit nest, edit stack, steps, named, bytes)
      :change(number, changes) => for change in changes {
        plain.change(nest, edit stack, number, change)
      }
      :leave => plain.leave(edit nest, stack)
      :unwind(depth) => if depth <= plain.levels.size {
        nest.unwind(depth)
        plain.levels.truncate(depth)
      } else {
        expect nest.unwind(depth) fails regframe.NoSuchDepth(_)
      }
    }

    expect stack == plain.stack and nest.depth == plain.levels.size
    for at, level in plain.levels {
      expect nest.header(at + 1) == level.header and nest.limit(at + 1) == level.limit
    }
  }

  while not plain.levels.is_empty() {
    depth = plain.levels.size - 1
    plain.leave(edit nest, stack)
    nest.unwind(depth)
    plain.levels.truncate(depth)
  }
}
