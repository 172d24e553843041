// A task is interrupted, and then so is its handler. README.md shows this `main`.
import regframe { Model, Nest, Registers }

fn main() {
  model = Model { has_float: true, vector_width: 16 }
  var live = Registers.new(model), stack = List.filled(2048, u8(0))
  var nest = Nest.new(model, floor: 256, top: stack.size, max_depth: 3)

  // A task is interrupted. It hasn't used its vectors, but a handler may need to give it some.
  live.pc = 0x1000
  outer = nest.enter(live, edit stack, room_for: [:vector])

  // Its handler keeps 100 bytes of its own below that level's limit, and is interrupted too.
  live.pc = 0x2000
  _ = nest.enter(live, edit stack, lowest_used: nest.limit(outer) - 100)

  // The inner handler edits the task's frame. Sets are added through the nest, and not the Frame.
  nest.add(edit stack, outer, :vector)
  nest.open(stack, outer).write(edit stack, :vector, 0, "sixteen bytes...")

  // The first handler resumes, and then the task.
  nest.leave_into(edit live, stack)
  Console.print("0x{live.pc.hex(4)}")  // 0x2000
  nest.leave_into(edit live, stack)
  vector = live.read(:vector, 0).utf8_lossy()
  Console.print("0x{live.pc.hex(4)} {vector}")  // 0x1000 sixteen bytes...
}
