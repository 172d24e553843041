// Runs every model with every choice of sets in use, up to the largest frame. The task's sets are
// saved, the handler adds and fills the rest, and the stack is no larger than max_frame_size.
// Each task is also entered in a nest, with every choice of sets to keep room for.
import random
import regframe { Frame, Model, Nest, RegisterSet, Registers }

data Mismatch { what: Text }

fn all_models() -> List<Model> {
  var models = List<Model>()
  for vector in 0..=256 by 16 {
    for matrix in 0..=256 by 8 {
      for options in 0..4 {
        models.push(Model {
          has_float: options % 2 == 1,
          has_counter: options >= 2,
          vector_width: regframe.VectorWidth.of(vector),
          matrix_width: regframe.MatrixWidth.of(matrix),
        })
      }
    }
  }

  models
}

// Every choice of the model's sets.
fn all_choices(model: Model) -> List<List<RegisterSet>> {
  var choices: List<List<RegisterSet>> = [[]]
  for set in RegisterSet.all {
    if model.has(set) { choices.append(choices.map(choice => choice + [set])) }
  }

  choices
}

fn try_sets(model: Model, used: [RegisterSet], noise: [u8]) {
  var task = Registers.new(model)
  for set in used {
    task.edit_set(set).copy_from(noise[Int(set)..][..model.size_of(set)])
  }

  var stack = List.filled(regframe.max_frame_size(model), u8(0xaa))
  receipt = regframe.save(task, edit stack, stack.size)
  if regframe.restore(receipt, stack) != task { fail Mismatch { what: "saving {used} on {model}" } }

  var frame = Frame.open(model, stack, receipt.header)
  for set in reverse RegisterSet.all {
    if frame.has(set) != used.has(set) { fail Mismatch { what: "omitting {set} on {model}" } }
    if not model.has(set) { continue }
    frame.add(edit stack, set, floor: 0)
    last = model.count_of(set) - 1
    frame.write(edit stack, set, last, noise[..model.width_of(set)])
    task.write(set, last, noise[..model.width_of(set)])
  }

  if regframe.restore(receipt, stack) != task {
    fail Mismatch { what: "adding to {used} on {model}" }
  }
}

// The lowest that a frame can start, as these sets are added in any order. Its header is put back
// after each try.
fn lowest_start(frame: Frame, edit stack: [u8], sets: [RegisterSet]) -> Int {
  header = copy stack[frame.header..frame.end()]
  var lowest = frame.start()
  for set in sets {
    if frame.has(set) { continue }
    var grown = copy frame
    grown.add(edit stack, set, floor: 0)

    // allow(may-not-terminate): each call has one more of the five sets in its frame.
    lowest = min(lowest, lowest_start(grown, edit stack, sets))
    stack[frame.header..frame.end()].copy_from(header)
  }

  lowest
}

// A set that would go in the header lowers the limit only if some order of adding would pass it.
fn try_limits(model: Model, used: [RegisterSet]) {
  var task = Registers.new(model), stack = List.filled(regframe.max_frame_size(model), u8(0xaa))
  for set in used { task.edit_set(set).fill(1) }
  for named in all_choices(model) {
    var nest = Nest.new(model, floor: 0, top: stack.size, max_depth: 1)

    // allow(slow-guard): it checks at most five sets.
    level = nest.enter(task, edit stack, room_for: named)
    frame = nest.open(stack, level)
    var limit = frame.start() / 64 * 64, for_small_sets = 0
    for set in named.filter(set => not used.has(set)) {
      room = model.size_of(set).round_up(64)
      is_small = lowest_start(frame, edit stack, [set]) == frame.start()
      if is_small { for_small_sets += room } else { limit -= room }
    }

    lowest = lowest_start(frame, edit stack, named)
    if lowest < limit { limit -= for_small_sets }
    if nest.limit(level) != limit or lowest < limit {
      fail Mismatch { what: "room for {named} beside {used} on {model}" }
    }
  }
}

fn main() {
  var rng = random.new(1)
  noise = List.filled_by(70_000, _ => u8(rng.below(256)))
  var frames = 0
  for model in all_models() {
    for used in all_choices(model) {
      try_sets(model, used, noise)
      try_limits(model, used)
      frames += 1
    }
  }

  Console.print("{frames} frames were restored")
}
