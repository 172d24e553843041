// A slow, plain version of a nest, whose levels are plain frames. Each of its calls is made on a
// real nest too, which has to give the same answer.
import regframe { Nest, RegisterSet }
import ./plain_frame { Plain, Step, run_task }

// `status` is the one that the level was entered with. `excess` has been added by hand to the
// overflow size in its header, which leaves it malformed.
pub data PlainLevel {
  task: Plain,
  header: Int,
  limit: Int,
  status: u64,
  kept: List<RegisterSet>,
  excess: u8 = 0,
}

fn PlainLevel.start(self) -> Int { @task.start(@header) }

// Whether the frame could grow to more than `size` bytes, as these sets are added in some order.
fn can_outgrow(task: Plain, size: Int, names: [RegisterSet]) -> Bool {
  task.frame().size > size or task.sets.any((name, _) => {
    names.has(name) and not task.order.has(name) and can_outgrow(task.with_set(name), size, names)
  })
}

// The bytes from a level's limit to the end of its header. No room is kept for a set that would go
// in the header, unless a named set could then be refused.
fn level_size(task: Plain, named: [RegisterSet]) -> Int {
  saved_size = task.frame().size
  var size = saved_size.round_up(64), for_small_sets = 0
  for name, set in task.sets {
    if not named.has(name) or task.order.has(name) { continue }
    room = (set.bytes.size + 63) / 64 * 64
    if task.with_set(name).frame().size == saved_size {
      for_small_sets += room
    } else {
      size += room
    }
  }

  if for_small_sets > 0 and can_outgrow(task, size, named) { size + for_small_sets } else { size }
}

pub const greatest_depth = 4

pub data PlainNest { floor: Int, top: Int, stack: List<u8>, levels: List<PlainLevel> = [] }

// Copies a level's frame to the stack.
fn PlainNest.store(edit self, number: Int) {
  level = @levels[number - 1]
  start = level.start()
  for at, (byte, _) in level.task.frame() { @stack[start + at] = byte }
  @stack.store_le32(level.header + 4, u32(level.header - start + level.excess))
}

pub fn PlainNest.enter(
  edit self,
  edit nest: Nest,
  edit stack: [u8],
  steps: [Step],
  named: [RegisterSet],
  handler_bytes: i8?,
) {
  (task, plain) = run_task(nest.model, steps)
  kept = named.filter(set => plain.sets.has(set))
  free = @levels.last()?.limit else @top
  lowest_used = handler_bytes.map(bytes => free - bytes)
  below = min(@top, min(free, lowest_used else @top))
  header = (below - 384).floor_div(64) * 64
  limit = header + 384 - level_size(plain, kept)
  if @levels.size == greatest_depth {
    expect nest.enter(task, edit stack, kept, lowest_used) fails regframe.NestFull(_)
  } else if below < 0 or below > stack.size {
    expect nest.enter(task, edit stack, kept, lowest_used) fails regframe.OutsideStack(_)
  } else if limit < @floor {
    expect nest.enter(task, edit stack, kept, lowest_used) fails regframe.NoRoom(short)
      and short.missing == @floor - limit
  } else {
    @levels.push(PlainLevel { task: plain, header, limit, status: task.status, kept })
    @store(@levels.size)
    expect nest.enter(task, edit stack, kept, lowest_used) == @levels.size
  }
}

pub fn PlainNest.leave(edit self, edit nest: Nest, stack: [u8]) {
  if @levels.is_empty() {
    expect nest.leave(stack) fails regframe.NestEmpty(_)
    return
  }

  innermost = @levels[@levels.size - 1]
  changed = (innermost.task.core[1] ^ innermost.status) / 256 * 256
  if innermost.excess > 0 {
    expect nest.leave(stack) fails regframe.Malformed(_)
  } else if @levels.find_where(level => level.start() - level.excess < level.limit) is some(at) {
    level = @levels[at]
    expect nest.leave(stack) fails regframe.Overrun(overrun)
      and overrun.level == at + 1
      and overrun.bytes == level.limit - (level.start() - level.excess)
  } else if changed != 0 {
    expect nest.leave(stack) fails regframe.PrivilegedChange(change) and change.bits == changed
  } else {
    expect innermost.task.matches(nest.leave(stack))
    _ = @levels.pop()
  }
}

pub type Change = add(RegisterSet) | poke(RegisterSet, u16, u8) | flip_status(u16) | overstate(u8)

pub fn PlainNest.change(edit self, nest: Nest, edit stack: [u8], number: Int, change: Change) {
  if number < 1 or number > @levels.size {
    expect nest.open(stack, number) fails regframe.NoSuchLevel(_)
    return
  }

  edit level = @levels[number - 1]
  if level.excess > 0 and change is not :overstate(_) {
    expect nest.open(stack, number) fails regframe.Malformed(_)
    return
  }

  match change {
    :add(name) => if level.task.sets.has(name) {
      was_added = level.task.add_beside(
        name,
        level.header,
        level.limit,
        () => nest.add(edit stack, number, name),
      )
      expect was_added or level.task.with_set(name).order.any(set => not level.kept.has(set))
    }
    :poke(name, pick, byte) => if level.task.order.has(name) {
      (register, value) = level.task.sets[name].poke(pick, byte)
      nest.open(stack, number).write(edit stack, name, register, value)
    }
    :flip_status(bits) => {
      level.task.core[1] ^= bits
      nest.open(stack, number).write_core(edit stack, :status, level.task.core[1])
    }
    :overstate(excess) => {
      level.excess = excess
      stack.store_le32(level.header + 4, u32(level.header - level.start() + excess))
    }
  }

  @store(number)
}
