// Keeps the frames of nested interrupts apart on one stack.

import ./format { Malformed }
import ./frame { Frame, NoRoom }
import ./layout { Layout, header_alignment, header_size }
import ./processor { Model, RegisterSet }
import ./regframe { OutsideStack, PrivilegedChange, Receipt }
import ./registers { Registers }
import ./transfer

must not panic

// A level owns the bytes from its limit to the end of its header.
data Level { receipt: Receipt, limit: Size }

// The interrupts that are in progress on a stack, as levels that count from 1, outermost first.
// Keep it where the handlers can't reach it. It doesn't hold the stack, so give each method the
// same one. It's unique because a copy could restore a level a second time.
pub unique type Nest {
  pub readonly model: Model,
  pub readonly floor: Size,
  pub readonly top: Int,
  pub readonly max_depth: Size,
  pub readonly depth: Size = 0,

  // Only the first `depth` are in use. The rest are made in advance, so entering never allocates.
  levels: List<Level>,
}

// The nest is already at its greatest depth.
pub data NestFull { max_depth: Size }

NestFull is Shown {
  fn text(self) -> Text { "the nest is full, at depth {@max_depth}" }
}

// There's no level to leave.
pub data NestEmpty {}

NestEmpty is Shown {
  fn text(self) -> Text { "the nest is empty" }
}

pub data NoSuchLevel { level: Int }

NoSuchLevel is Shown {
  fn text(self) -> Text { "the nest has no level {@level}" }
}

pub data NoSuchDepth { depth: Int }

NoSuchDepth is Shown {
  fn text(self) -> Text { "the nest can't be unwound to depth {@depth}" }
}

// A level's header says that its frame reaches this many bytes below its limit.
pub data Overrun { level: Int, bytes: Int }

Overrun is Shown {
  fn text(self) -> Text { "level {@level} overruns its limit by {@bytes} bytes" }
}

// Makes an empty nest, whose frames will lie between `floor` and `top`.
pub fn Nest.new(model: Model, floor: Size, top: Int, max_depth: Size) -> Nest {
  // However great `max_depth` is, each level needs room for a header.
  capacity = if top < floor { 0 } else { min(max_depth, (top - floor) / header_size) }
  unused = Level {
    receipt: Receipt { model, start: 0, header: 0, status: 0, offsets: [0; processor.set_count] },
    limit: 0,
  }

  Nest { model, floor, top, max_depth, levels: List.filled(capacity, unused) }
}

// Where a level's header starts.
pub fn Nest.header(self, level: Int) -> Size fails NoSuchLevel { @find(level).receipt.header }

// The lowest address that a level's frame may grow to. Its handler's own data can begin below that.
pub fn Nest.limit(self, level: Int) -> Size fails NoSuchLevel { @find(level).limit }

fn Nest.find(self, level: Int) -> Level fails NoSuchLevel {
  if level < 1 or level > @depth { fail NoSuchLevel { level } }
  @levels[level - 1]
}

// Saves the registers as a new innermost level, and returns its number. The sets in `room_for` can
// always be added to it later. If the running handler has data on this stack, `lowest_used` is that
// data's lowest address. A failure changes nothing.
pub fn Nest.enter(
  edit self,
  registers: Registers,
  edit stack: [u8],
  room_for: [RegisterSet] = [],
  lowest_used: Int? = none,
) -> Size fails NestFull | OutsideStack | NoRoom {
  require registers.model == @model, every set in room_for { @model.has(set) }

  claim never allocates

  if @depth == @max_depth { fail NestFull { max_depth: @max_depth } }
  free = if @depth == 0 { @top } else { @levels[@depth - 1].limit }
  top = min(free, lowest_used else free)
  if top < 0 or top > stack.size { fail OutsideStack { top } }

  plan = transfer.layout_for(registers)
  header = layout.align_down(top - header_size, header_alignment)
  limit =
    layout.align_down(header + plan.overflow_start, header_alignment) - room_to_add(plan, room_for)
  if limit < @floor { fail NoRoom { missing: @floor - limit } }

  receipt = regframe.write_frame(registers, plan, edit stack, header)
  @levels[@depth] = Level { receipt, limit }
  @depth += 1
  @depth
}

// How much room is enough to add these sets to a frame, in any order.
fn room_to_add(plan: Layout, sets: [RegisterSet]) -> Int {
  var room = 0
  for set in RegisterSet.all {
    if sets.has(set) and not plan.has(set) {
      room += plan.model.size_of(set).round_up(header_alignment)
    }
  }

  room
}

// Checks a level's frame, for a handler to read and edit until that level is gone. It's an ordinary
// Frame, whose `add` knows nothing of the limit, so add sets through the nest.
pub fn Nest.open(self, stack: [u8], level: Int) -> Frame fails NoSuchLevel | Malformed | Overrun {
  claim never allocates

  found = @find(level)
  opened = Frame.open(@model, stack, found.receipt.header)
  found.check_limit(stack, level)
  opened
}

// Adds a set to a level as `Frame.add` does, with the level's limit as the floor. A failure changes
// nothing.
pub fn Nest.add(self, edit stack: [u8], level: Int, set: RegisterSet)
    fails NoSuchLevel | Malformed | Overrun | NoRoom {
  require @model.has(set)

  claim never allocates

  var opened = @open(stack, level)
  found = @find(level)

  // Putting back a saved set would hide its loss, and the level would resume with it reset.
  if found.receipt.offsets[Int(set)] != 0 and not opened.has(set) { fail Malformed.lost_set(set) }
  opened.add(edit stack, set, floor: found.limit)
}

// Removes the innermost level, and returns the registers that it resumes with. A failure changes
// nothing.
pub fn Nest.leave(edit self, stack: [u8]) -> Registers
    fails NestEmpty | Malformed | Overrun | PrivilegedChange {
  var restored = Registers.new(@model)
  @leave_into(edit restored, stack)
  restored
}

// Does the same in place, as `restore_into` does.
pub fn Nest.leave_into(edit self, edit target: Registers, stack: [u8])
    fails NestEmpty | Malformed | Overrun | PrivilegedChange {
  require target.model == @model

  if @depth == 0 { fail NestEmpty {} }
  receipt = @levels[@depth - 1].receipt
  @check_limits(stack) catch refusal {
    // Damage to the innermost frame is reported first. Otherwise it's restoring that looks for it.
    format.check_saved_sets(format.check_frame(@model, stack, receipt.header), receipt.offsets)
    fail refusal
  }

  regframe.restore_into(edit target, receipt, stack)
  @depth -= 1
}

fn Nest.check_limits(self, stack: [u8]) fails Malformed | Overrun {
  for index in 0..@depth { @levels[index].check_limit(stack, index + 1) }
}

// This goes by the header's overflow size alone, so other damage neither hides an overrun nor
// counts as one.
fn Level.check_limit(self, stack: [u8], number: Int) fails Malformed | Overrun {
  header = @receipt.header
  if header > stack.size - header_size { fail Malformed.outside_stack }
  start = header - stack.load_le32(header + format.overflow_size_offset)
  if start < @limit { fail Overrun { level: number, bytes: @limit - start } }
}

// Drops the levels that are deeper than `depth`, without restoring them.
pub fn Nest.unwind(edit self, depth: Int) fails NoSuchDepth {
  if depth < 0 or depth > @depth { fail NoSuchDepth { depth } }
  @depth = depth
}
