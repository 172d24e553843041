// Keeps the frames of nested interrupts apart on one stack.

import ./format { Malformed }
import ./frame { Frame }
import ./kept_room { lowest_needed, most_for, room_to_add }
import ./layout { Layout, header_size }
import ./processor { Model, RegisterSet }
import ./receipts { PrivilegedChange, Receipt }
import ./registers { Registers }
import ./space { NoRoom, OutsideStack }
import ./transfer

must not panic

// A level owns the bytes from its limit to the end of its header.
internal data Level { receipt: Receipt, limit: Size }

// The interrupts that are in progress on a stack, as levels that count from 1, outermost first.
// Keep it where the handlers can't reach it. It doesn't hold the stack, so give each method the
// same one. It's unique because a copy could restore a level a second time.
pub unique type Nest {
  pub readonly model: Model,
  pub readonly floor: Int,
  pub readonly top: Int,
  pub readonly max_depth: Size,
  pub readonly depth: Size = 0,

  // Only the first `depth` are in use. The rest are made in advance, so entering never allocates.
  levels: List<Level>,
}
  claim 0 <= @floor and @depth <= @max_depth and @depth <= @levels.size

  // The levels run out only when the depth or the room does.
  claim @levels.size == @max_depth or @top - @floor < header_size * (@levels.size + 1)

  // Each level lies between the floor and the top, and below the limit of each outer one.
  claim every at in 0..@depth {
    level = @levels[at]
    level.receipt.model == @model
      and @floor <= level.limit <= level.receipt.header
      and level.receipt.header + header_size * (at + 1) <= @top
  }

  claim every inner in 0..@depth {
    every outer in 0..inner { @levels[inner].end() <= @levels[outer].limit }
  }

// The nest is already at its greatest depth.
pub data NestFull { max_depth: Size }

NestFull is Shown {
  fn text(self) -> Text { "the nest is full, at depth {@max_depth}" }
}

// There's no level to leave.
pub data NestEmpty {}

NestEmpty is Shown {
  fn text(self) -> Text { "the nest is empty" }
}

pub data NoSuchLevel { level: Int }

NoSuchLevel is Shown {
  fn text(self) -> Text { "the nest has no level {@level}" }
}

pub data NoSuchDepth { depth: Int }

NoSuchDepth is Shown {
  fn text(self) -> Text { "the nest can't be unwound to depth {@depth}" }
}

// A level's header says that its frame reaches this many bytes below its limit.
pub data Overrun { level: Int, bytes: Int }

Overrun is Shown {
  fn text(self) -> Text { "level {@level} overruns its limit by {@bytes} bytes" }
}

// Makes an empty nest, whose frames will lie between `floor` and `top`. A floor below 0 counts
// as 0.
pub fn Nest.new(model: Model, floor: Int, top: Int, max_depth: Size) -> Nest {
  claim result.model == model and result.floor == max(floor, 0) and result.top == top
  claim result.max_depth == max_depth and result.depth == 0

  lowest = max(floor, 0)

  // However great `max_depth` is, each level needs room for a header.
  capacity = if top < lowest { 0 } else { min(max_depth, (top - lowest) / header_size) }
  unused = Level {
    receipt: Receipt { model, start: 0, header: 0, status: 0, offsets: [0; processor.set_count] },
    limit: 0,
  }

  Nest { model, floor: lowest, top, max_depth, levels: List.filled(capacity, unused) }
}

// Where a level's header starts.
pub fn Nest.header(self, level: Int) -> Size fails NoSuchLevel {
  claim succeeds == @has_level(level)
  claim if succeeds { result == @level(level).receipt.header }

  @find(level).receipt.header
}

// The lowest address that a level's frame may grow to. Its handler's own data can begin below that.
pub fn Nest.limit(self, level: Int) -> Size fails NoSuchLevel {
  claim succeeds == @has_level(level)
  claim if succeeds { result == @level(level).limit }

  @find(level).limit
}

fn Nest.find(self, level: Int) -> Level fails NoSuchLevel {
  if level < 1 or level > @depth { fail NoSuchLevel { level } }
  @levels[level - 1]
}

// Saves the registers as a new innermost level, and returns its number. The sets in `room_for` can
// be added to it later in any order, so long as no other set is. If the running handler has data on
// this stack, `lowest_used` is that data's lowest address. A failure changes nothing.
pub fn Nest.enter(
  edit self,
  registers: Registers,
  edit stack: [u8],
  room_for: [RegisterSet] = [],
  lowest_used: Int? = none,
) -> Size fails NestFull | OutsideStack | NoRoom {
  require registers.model == @model, every set in room_for { @model.has(set) }

  claim never allocates

  spec below = (old self).lowest_with(lowest_used)
  spec planned = transfer.layout_for(registers)
  spec new_header = (below - 384).floor_div(64) * 64
  spec new_limit = lowest_needed(planned, new_header, room_for)

  claim if old @depth == @max_depth {
    fails NestFull(_)
  } else if below < 0 or below > stack.size {
    fails OutsideStack(outside) and outside.top == below
  } else if new_limit < @floor {
    fails NoRoom(short) and short.missing == min(@floor - new_limit, Int.max_value())
  } else {
    succeeds
  }

  claim if fails { stack == old stack and identical(self, old self) }
  claim if succeeds {
    result == @depth and @depth == old @depth + 1 and @shares_levels(old self, old @depth)
  }

  // The new level's frame is well formed and holds the registers, and nothing else is written.
  claim if succeeds {
    level = @level(@depth)
    level.limit == new_limit
      and level.receipt.header == new_header
      and level.receipt.status == registers.status
      and (every set: RegisterSet { level.receipt.offsets[Int(set)] == planned.slot(set).start })
      and format.is_frame(stack, new_header, planned)
      and format.holds(stack, new_header, planned, registers)
      and format.differs_only_in(old stack, stack, new_header + planned.overflow_start, level.end())
  }

  // A level never takes more than if each named set that it omits went below its frame, so one that
  // names no set takes only its frame.
  claim if succeeds {
    frame_start = (new_header + planned.overflow_start).floor_div(64) * 64
    most = RegisterSet.all.sum(set => most_for(planned, room_for, set))
    frame_start - most <= @level(@depth).limit <= frame_start
      and (if room_for.is_empty() { @level(@depth).limit == frame_start })
  }

  if @depth == @max_depth { fail NestFull { max_depth: @max_depth } }
  free = if @depth == 0 { @top } else { @levels[@depth - 1].limit }
  header = space.header_below(min(free, lowest_used else free), stack)
  plan = transfer.layout_for(registers)
  limit = space.aligned_start(plan, header) - room_to_add(plan, room_for)
  space.check_fit(limit, @floor)

  receipt = receipts.write_frame(registers, plan, edit stack, header)
  @levels[@depth] = Level { receipt, limit }
  @depth += 1
  @depth
}

// Checks a level's frame, for a handler to read and edit until that level is gone. The Frame's
// `add` refuses a lost set, but knows nothing of the limit, so add sets through the nest.
pub fn Nest.open(self, stack: [u8], level: Int) -> Frame fails NoSuchLevel | Malformed | Overrun {
  claim never allocates
  claim if not @has_level(level) {
    fails NoSuchLevel(_)
  } else if not @level(level).is_well_formed(stack) {
    fails Malformed(_)
  } else if @level(level).overrun(stack) > 0 {
    fails Overrun(overrun)
      and overrun.level == level
      and overrun.bytes == @level(level).overrun(stack)
  } else {
    succeeds
  }

  claim if succeeds {
    result.header == @level(level).receipt.header
      and result.model() == @model
      and result.saved == @level(level).receipt.offsets
      and result.is_on(stack)
      and @level(level).limit <= result.start()
  }

  found = @find(level)
  opened = found.receipt.open(stack)
  found.check_limit(stack, level)
  opened
}

// Adds a set to a level as `Frame.add` does, with the level's limit as the floor. A failure changes
// nothing.
pub fn Nest.add(self, edit stack: [u8], level: Int, set: RegisterSet)
    fails NoSuchLevel | Malformed | Overrun | NoRoom {
  require @model.has(set)

  claim never allocates
  claim if fails { stack == old stack }
  claim if not @has_level(level) {
    fails NoSuchLevel(_)
  } else if not @level(level).is_well_formed(old stack) {
    fails Malformed(_)
  } else if @level(level).overrun(old stack) > 0 {
    fails Overrun(overrun)
      and overrun.level == level
      and overrun.bytes == @level(level).overrun(old stack)
  } else {
    format.differs_only_in(old stack, stack, @level(level).limit, @level(level).end())
  }

  // A level that can be opened is refused only for a lost set, or if it would pass its limit.
  claim every before: Layout {
    if @has_level(level) and @level(level).has_frame(old stack, before) {
      start = frame.start_with(before, @level(level).receipt.header, set)
      if before.has(set) {
        succeeds and stack == old stack
      } else if @level(level).receipt.offsets[Int(set)] != 0 {
        fails Malformed(_)
      } else if start < @level(level).limit {
        fails NoRoom(short) and short.missing == @level(level).limit - start
      } else {
        succeeds and any after: Layout {
          after.adds_to(before, set)
            and @level(level).has_frame(stack, after)
            and format.holds_the_same(old stack, before, stack, after, @level(level).receipt.header)
        }
      }
    }
  }

  // It changes no register.
  claim every task: Registers {
    if @has_level(level) and @level(level).holds(old stack, task) {
      @level(level).holds(stack, task)
    }
  }

  var opened = @open(stack, level)
  found = @find(level)
  spec as_opened = opened
  opened.add(edit stack, set, floor: found.limit)
  prove if as_opened.keeps(found.receipt.offsets) { opened.keeps(found.receipt.offsets) }
}

// Removes the innermost level, and returns the registers that it resumes with. A failure changes
// nothing.
pub fn Nest.leave(edit self, stack: [u8]) -> Registers
    fails NestEmpty | Malformed | Overrun | PrivilegedChange {
  claim succeeds == (old self).can_leave(stack)
  claim if succeeds { @has_left(old self, stack, result) } else { identical(self, old self) }

  var restored = Registers.new(@model)
  @leave_into(edit restored, stack)
  restored
}

// Does the same in place, as `restore_into` does.
pub fn Nest.leave_into(edit self, edit target: Registers, stack: [u8])
    fails NestEmpty | Malformed | Overrun | PrivilegedChange {
  require target.model == @model

  claim succeeds == (old self).can_leave(stack)
  claim if succeeds {
    @has_left(old self, stack, target)
  } else {
    identical(self, old self) and identical(target, old target)
  }

  // A refusal gives the first of its causes.
  claim if fails {
    if @depth == 0 {
      fails NestEmpty(_)
    } else if not receipts.is_intact(@level(@depth).receipt, stack)
        or @level(1).end() > stack.size {
      fails Malformed(_)
    } else if not @keeps_limits(stack, @depth) {
      fails Overrun(overrun) and @is_first_overrun(stack, overrun)
    } else {
      fails PrivilegedChange(_)
    }
  }

  if @depth == 0 { fail NestEmpty {} }
  receipt = @levels[@depth - 1].receipt

  // The limits are checked between restoring's two steps. A damaged frame's overflow size may only
  // look like an overrun, so damage comes first. Resuming changes `target`, so it has to come last.
  plan = receipt.check_intact(stack)
  @check_limits(stack)
  receipt.resume(edit target, stack, plan)
  @depth -= 1
}

fn Nest.check_limits(self, stack: [u8]) fails Malformed | Overrun {
  claim succeeds == @keeps_limits(stack, @depth)
  claim if fails {
    if @level(1).end() > stack.size {
      fails Malformed(_)
    } else {
      fails Overrun(overrun) and @is_first_overrun(stack, overrun)
    }
  }

  for index in 0..@depth { @levels[index].check_limit(stack, index + 1) }
}

// This goes by the header's overflow size alone, so other damage neither hides an overrun nor
// counts as one.
fn Level.check_limit(self, stack: [u8], number: Int) fails Malformed | Overrun {
  header = @receipt.header
  if header > stack.size - header_size { fail Malformed.outside_stack }
  start = header - stack.load_le32(header + format.overflow_size_offset)
  if start < @limit { fail Overrun { level: number, bytes: @limit - start } }
}

// Drops the levels that are deeper than `depth`, without restoring them.
pub fn Nest.unwind(edit self, depth: Int) fails NoSuchDepth {
  claim succeeds == (0 <= depth <= old @depth)
  claim if succeeds {
    @depth == depth and @shares_levels(old self, depth)
  } else {
    identical(self, old self)
  }

  if depth < 0 or depth > @depth { fail NoSuchDepth { depth } }
  @depth = depth
}

// The rest of this file is only for claims.

internal spec fn Nest.has_level(self, number: Int) -> Bool { 1 <= number <= @depth }

internal spec fn Nest.level(self, number: Int) -> Level {
  require @has_level(number)

  @levels[number - 1]
}

// Whether two nests were made alike, and have the same first few levels.
internal spec fn Nest.shares_levels(self, other: Nest, count: Int) -> Bool {
  @model == other.model
    and @floor == other.floor
    and @top == other.top
    and @max_depth == other.max_depth
    and count <= @depth
    and count <= other.depth
    and every at in 0..count { @levels[at] == other.levels[at] }
}

// The lowest of the top, the innermost level's limit and the handler's lowest address.
spec fn Nest.lowest_with(self, lowest_used: Int?) -> Int {
  min(min(@top, if @depth > 0 { @level(@depth).limit } else { @top }), lowest_used else @top)
}

internal spec fn Level.end(self) -> Int { @receipt.header + 384 }

spec fn Level.is_well_formed(self, stack: [u8]) -> Bool {
  any plan: Layout {
    plan.model == @receipt.model and format.is_frame(stack, @receipt.header, plan)
  }
}

// Whether the level has a well-formed frame with this layout, inside its limit.
internal spec fn Level.has_frame(self, stack: [u8], plan: Layout) -> Bool {
  plan.model == @receipt.model
    and format.is_frame(stack, @receipt.header, plan)
    and @limit <= @receipt.header + plan.overflow_start
}

// Whether it also has each set that was saved.
internal spec fn Level.is_sound(self, stack: [u8], plan: Layout) -> Bool {
  @has_frame(stack, plan) and plan.keeps(@receipt.offsets)
}

// Whether the level is sound, and has exactly these registers in it.
internal spec fn Level.holds(self, stack: [u8], task: Registers) -> Bool {
  any plan: Layout {
    @is_sound(stack, plan) and format.holds(stack, @receipt.header, plan, task)
  }
}

// How far below the limit the overflow size in the header reaches.
internal spec fn Level.overrun(self, stack: [u8]) -> Int {
  require @end() <= stack.size

  @limit - (@receipt.header - stack.load_le32(@receipt.header + 4))
}

// Whether the first few levels have their headers in the stack, and none of them overruns.
internal spec fn Nest.keeps_limits(self, stack: [u8], count: Int) -> Bool {
  require count <= @depth

  every at in 0..count {
    @levels[at].end() <= stack.size and @levels[at].overrun(stack) <= 0
  }
}

spec fn Nest.is_first_overrun(self, stack: [u8], overrun: Overrun) -> Bool {
  @has_level(overrun.level)
    and @keeps_limits(stack, overrun.level - 1)
    and @level(overrun.level).end() <= stack.size
    and 0 < overrun.bytes
    and overrun.bytes == @level(overrun.level).overrun(stack)
}

spec fn Nest.can_leave(self, stack: [u8]) -> Bool {
  @depth > 0
    and receipts.is_acceptable(@level(@depth).receipt, stack)
    and @keeps_limits(stack, @depth)
}

// Whether this is an earlier nest without its innermost level, and `task` is what that level held.
spec fn Nest.has_left(self, before: Nest, stack: [u8], task: Registers) -> Bool {
  @depth == before.depth - 1
    and @shares_levels(before, @depth)
    and receipts.is_restored(task, before.level(before.depth).receipt, stack)
    and task.status >> 8 == before.level(before.depth).receipt.status >> 8
}
