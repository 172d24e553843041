// Makes each of the package's calls, with valid arguments. test/release_kernels.sh releases it with
// the package added, so a new call belongs here too.
import regframe { Frame, Model, Nest, Registers }

must not panic

const model = Model { has_float: true, has_counter: true, vector_width: 16, matrix_width: 8 }

fn new_task() -> Registers {
  var task = Registers.new(model)
  task.write(:vector, 1, "sixteen bytes...")
  task.edit_set(:counter).fill(task.read(:vector, 1)[0])
  if task.is_in_use(:counter) { task.reset(:counter) }
  task
}

fn handle(edit frame: Frame, edit stack: [u8]) {
  require frame.model() == model, frame.end() <= stack.size

  frame.write_core(edit stack, :pc, frame.read_core(stack, :pc) +% 4)
  frame.add(edit stack, :float, floor: frame.start() - 256)
  frame.write(edit stack, :float, 0, "float #0")
  _ = frame.read(stack, :float, 0)
  if frame.has(:float) { _ = frame.address_of(:float, 0) }
}

fn use_frames(edit live: Registers, edit stack: [u8]) {
  require live.model == model

  receipt = regframe.save(live, edit stack, stack.size)
  var frame = regframe.open(receipt, stack)
  handle(edit frame, edit stack)
  frame = Frame.open(model, stack, receipt.header)
  handle(edit frame, edit stack)
  if regframe.restore(receipt, stack) != live { regframe.restore_into(edit live, receipt, stack) }
}

fn use_nest(edit live: Registers, edit stack: [u8]) {
  require live.model == model

  var nest = Nest.new(model, floor: 0, top: stack.size, max_depth: 8)
  outer = nest.enter(live, edit stack, room_for: [:matrix, :float])
  _ = nest.enter(live, edit stack, lowest_used: nest.limit(outer) - 100)
  _ = nest.header(outer)
  nest.add(edit stack, outer, :matrix)
  var frame = nest.open(stack, outer)
  handle(edit frame, edit stack)
  nest.leave_into(edit live, stack)
  _ = nest.leave(stack)
  nest.unwind(0)
}

fn main() {
  var live = new_task(), stack = List.filled(2048, u8(0xaa))
  _ = regframe.max_frame_size(model)
  use_frames(edit live, edit stack)
  use_nest(edit live, edit stack)
}
