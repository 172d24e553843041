// A task is interrupted at an instruction that its handler has to emulate. The instruction writes
// to the matrix, which the task hasn't used yet. Then two bad handlers try their luck.
import regframe { Frame, Model, Receipt, Registers }

const model = Model { has_float: true, has_counter: true, vector_width: 32, matrix_width: 32 }

// Copies vector 2 into row 0 of the matrix, and steps over the instruction.
fn emulate(edit frame: Frame, edit stack: [u8], floor: Int) {
  frame.add(edit stack, :matrix, floor)
  row = copy frame.read(stack, :vector, 2)
  frame.write(edit stack, :matrix, 0, row)
  frame.write_core(edit stack, :pc, frame.read_core(stack, :pc) + 4)
  Console.print("the handler added the matrix, for {frame.end() - frame.start()} bytes")
}

fn resume(receipt: Receipt, stack: [u8]) {
  task = regframe.restore(receipt, stack) catch refusal {
    Console.print("refused: {refusal}")
    return
  }

  row = task.read(:matrix, 0).utf8_lossy()
  Console.print("resumed at 0x{task.pc.hex(4)}, with row 0 holding \"{row}\"")
}

fn main() {
  var task = Registers.new(model)
  task.pc = 0x4000
  task.write(:vector, 2, "thirty-two bytes of vector data.")

  var stack = List.filled(4096, u8(0))
  receipt = regframe.save(task, edit stack, top: stack.size)
  Console.print(
    "saved in {stack.size - receipt.start} bytes, of at most {regframe.max_frame_size(model)}"
  )

  // The kernel opens the frame, and keeps the receipt. A handler that runs on this stack would keep
  // its own data below the floor.
  var frame = regframe.open(receipt, stack)
  emulate(edit frame, edit stack, floor: 2048)
  resume(receipt, stack)

  // This handler asks for supervisor mode.
  frame = regframe.open(receipt, stack)
  frame.write_core(edit stack, :status, 0x100)
  resume(receipt, stack)

  // This one points the vectors' directory entry at the core registers.
  stack.store_le32(receipt.header + 156, 0)
  resume(receipt, stack)
}
