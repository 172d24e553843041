// Runs every model with every choice of sets in use, up to the largest frame. The task's sets are
// saved, the handler adds and fills the rest, and the stack is no larger than max_frame_size.
import random
import regframe { Frame, Model, RegisterSet, Registers }

data Mismatch { what: Text }

fn all_models() -> List<Model> {
  var models = List<Model>()
  for vector in 0..=256 by 16 {
    for matrix in 0..=256 by 8 {
      for options in 0..4 {
        models.push(Model {
          has_float: options % 2 == 1,
          has_counter: options >= 2,
          vector_width: regframe.VectorWidth.of(vector),
          matrix_width: regframe.MatrixWidth.of(matrix),
        })
      }
    }
  }

  models
}

fn try_sets(model: Model, used: [RegisterSet], noise: [u8]) {
  var task = Registers.new(model)
  for set in used {
    task.edit_set(set).copy_from(noise[Int(set)..][..model.size_of(set)])
  }

  var stack = List.filled(regframe.max_frame_size(model), u8(0xaa))
  receipt = regframe.save(task, edit stack, stack.size)
  if regframe.restore(receipt, stack) != task { fail Mismatch { what: "saving {used} on {model}" } }

  var frame = Frame.open(model, stack, receipt.header)
  for set in reverse RegisterSet.all {
    if frame.has(set) != used.has(set) { fail Mismatch { what: "omitting {set} on {model}" } }
    if not model.has(set) { continue }
    frame.add(edit stack, set, floor: 0)
    last = model.count_of(set) - 1
    frame.write(edit stack, set, last, noise[..model.width_of(set)])
    task.write(set, last, noise[..model.width_of(set)])
  }

  if regframe.restore(receipt, stack) != task {
    fail Mismatch { what: "adding to {used} on {model}" }
  }
}

fn main() {
  var rng = random.new(1)
  noise = List.filled_by(70_000, _ => u8(rng.below(256)))
  var frames = 0
  for model in all_models() {
    sets = RegisterSet.all.filter(set => model.has(set))
    for choice in 0..1 << sets.size {
      var used = List<RegisterSet>()
      for number, set in sets {
        if (choice >> number) & 1 == 1 { used.push(set) }
      }

      try_sets(model, used, noise)
      frames += 1
    }
  }

  Console.print("{frames} frames were restored")
}
