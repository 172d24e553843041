// A kernel whose handler edits a frame, and which then nests. test/release_kernels.sh releases it
// with the package added.
import regframe { Model, Nest, Registers }

must not panic

const model = Model { has_float: true, has_counter: true, vector_width: 16, matrix_width: 8 }

fn main() {
  var stack = List.filled(2048, u8(0xaa))
  task = Registers.new(model)
  receipt = regframe.save(task, edit stack, 2048)
  var frame = regframe.open(receipt, stack)
  frame.add(edit stack, :float, floor: 0)
  _ = frame.read(stack, :float, 0)
  frame.write(edit stack, :float, 0, "float #0")
  _ = regframe.restore(receipt, stack)

  var nest = Nest.new(model, floor: 0, top: 2048, max_depth: 8)
  level = nest.enter(task, edit stack)
  _ = nest.open(stack, level)
  nest.add(edit stack, level, :float)
  _ = nest.leave(stack)
  nest.unwind(0)
}
