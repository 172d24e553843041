// Times saving and restoring on the largest model, beside plain copies of all of its sets.
import regframe { Model, RegisterSet, Registers }

const model = Model { has_float: true, has_counter: true, vector_width: 256, matrix_width: 256 }

// The best of several rounds, in nanoseconds for each call. A call is given a different number each
// time, and its answer is kept, so that the compiler can't skip the work.
fn time<E>(work: fn(Int) -> Int fails E) -> Text fails E {
  calls = 20_000
  var best = Int.max_value(), total = 0
  for _ in 0..15 {
    start = Clock.monotonic()
    for call in 0..calls { total ^= work(call) }
    best = min(best, (Clock.monotonic() - start).micros())
  }

  if total == -1 { Console.print("") }
  "{best * 1000 / calls} ns".pad_start(14)
}

fn report(name: Str, take task: Registers) {
  var stack = List.filled(regframe.max_frame_size(model), u8(0)), live = Registers.new(model)
  receipt = regframe.save(task, edit stack, stack.size)
  save = time(call => {
    task.pc = u64(call)
    regframe.save(task, edit stack, stack.size).start
  })

  restore = time(call => {
    stack.store_le64(receipt.header + 8, u64(call))
    live = regframe.restore(receipt, stack)
    Int(live.pc)
  })

  restore_into = time(call => {
    stack.store_le64(receipt.header + 8, u64(call))
    regframe.restore_into(edit live, receipt, stack)
    Int(live.pc)
  })

  size = "{receipt.header + regframe.header_size - receipt.start}".pad_start(8)
  Console.print("{name.pad_end(22)}{size}{save}{restore}{restore_into}")
}

fn task_with(sets: [RegisterSet], byte: u8) -> Registers {
  var task = Registers.new(model)
  for set in sets { task.edit_set(set).fill(byte) }
  task
}

// Saving looks through a set until it finds a changed byte, so this is its slowest case.
fn task_with_last_bytes(sets: [RegisterSet]) -> Registers {
  var task = Registers.new(model)
  for set in sets { task.edit_set(set)[model.size_of(set) - 1] = 1 }
  task
}

fn report_both(name: Str, sets: [RegisterSet]) {
  report(name, task_with(sets, 1))
  report("  last bytes only", task_with_last_bytes(sets))
}

fn main() {
  Console.print("sets in use              bytes          save       restore  restore_into")
  report("none", task_with([], 1))
  report_both("float and counter", [:float, :counter])
  report_both("vector and mask", [:vector, :mask])
  report_both("all", RegisterSet.all)
  report("none, matrix zeroed", task_with([:matrix], 0))

  size = RegisterSet.all.sum(set => Int(model.size_of(set)))
  var source = List.filled(size, u8(1)), target = List.filled(size, u8(0))
  plain = time(call => {
    source[call] = u8.wrap(call)
    target.copy_from(source)
    Int(target[call / 2])
  })

  Console.print("a plain copy of every set's {size} bytes takes {plain.trim()}")
}
