// Fills a nest on each of three models, up to the largest. Every level keeps room for every set,
// and the innermost handler then adds and edits them all. The stack has no byte to spare.
import regframe { Model, Nest, RegisterSet, Registers }

data Mismatch { what: Text }

// Each level has its own pc and privileged bits, and the levels go through every choice of sets.
fn task_at(model: Model, sets: [RegisterSet], level: Int) -> Registers {
  var task = Registers.new(model)
  task.pc = u64(level)
  task.status = u64(level) << 8
  for number, set in sets {
    if (level >> number) & 1 == 1 { task.edit_set(set).fill(u8(1 + level % 254)) }
  }

  task
}

fn edit_for(model: Model, set: RegisterSet, level: Int) -> List<u8> {
  List.filled_by(model.width_of(set), at => u8.wrap(level + at))
}

fn enter_all(edit nest: Nest, edit stack: [u8], sets: [RegisterSet]) {
  for level in 1..=nest.max_depth {
    // allow(slow-guard): it checks at most five sets.
    _ = nest.enter(task_at(nest.model, sets, level), edit stack, room_for: sets)
  }
}

fn try_nest(model: Model, depth: Size) {
  sets = RegisterSet.all.filter(set => model.has(set))
  var stack = List.filled(depth * regframe.max_frame_size(model), u8(0xaa))

  // A first run finds the highest floor that will do.
  var nest = Nest.new(model, floor: 0, top: stack.size, max_depth: depth)
  enter_all(edit nest, edit stack, sets)
  nest = Nest.new(model, floor: nest.limit(depth), top: stack.size, max_depth: depth)
  stack.fill(0xaa)
  enter_all(edit nest, edit stack, sets)

  for level in 1..=depth {
    for set in reverse sets {
      nest.add(edit stack, level, set)
      nest.open(stack, level).write(edit stack, set, 0, edit_for(model, set, level))
    }
  }

  for level in reverse 1..=depth {
    var expected = task_at(model, sets, level)
    for set in sets { expected.write(set, 0, edit_for(model, set, level)) }
    if nest.leave(stack) != expected { fail Mismatch { what: "level {level} on {model}" } }
  }

  if stack[..nest.floor].any(byte => byte != 0xaa) {
    fail Mismatch { what: "the floor on {model}" }
  }
}

fn main() {
  try_nest(Model {}, 10_000)
  try_nest(Model { has_float: true, has_counter: true, vector_width: 48, matrix_width: 8 }, 5000)
  try_nest(Model { has_float: true, has_counter: true, vector_width: 256, matrix_width: 256 }, 1000)
  Console.print("every level came back")
}
