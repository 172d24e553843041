const model = Model { has_float: true, has_counter: true, vector_width: 32, matrix_width: 16 }

// What's on the stack before a frame is saved.
const old_byte: u8 = 0xaa

fn new_stack(size: Size) -> List<u8> { List.filled(size, old_byte) }

// A task that has written to the last register of each of these sets.
fn task_using(sets: [RegisterSet]) -> Registers {
  var task = Registers.new(model)
  task.pc = 0x1122_3344_5566_7788
  task.status = 0x0305
  for number in 0..16 { task.general[number] = u64(100 + number) }
  for set in sets {
    task.write(set, model.count_of(set) - 1, List.filled(model.width_of(set), u8(0x40 + Int(set))))
  }

  task
}

test "a task that uses no set gets exactly the older header" {
  var stack = new_stack(500)
  receipt = save(task_using([]), edit stack, 460)
  expect receipt == Receipt { model, start: 64, header: 64, status: 0x0305 }

  var expected = concat([new_stack(64), "FRAM", [0, 0, 0, 0]])
  expected.extend([0x88, 0x77, 0x66, 0x55, 0x44, 0x33, 0x22, 0x11, 5, 3, 0, 0, 0, 0, 0, 0])
  for number in 0..16 { expected.put_le64(u64(100 + number)) }
  expected.grow_by(232, 0)
  expect stack == expected + new_stack(52)
}

test "a frame with a set in each area, worked by hand" {
  var stack = new_stack(1024)
  receipt = save(task_using([:counter, :vector]), edit stack, 1024)
  expect receipt.header == 640 and receipt.start == 128
  header = stack[640..]
  expect header[4..8] == [0, 2, 0, 0]
  expect header[152..160] == [2, 0, 2, 0, 0x00, 0xfe, 0xff, 0xff]  // 512 bytes at -512
  expect header[160..168] == [4, 32, 0, 0, 0x60, 0x01, 0, 0]       // 32 bytes at 352
  expect header[168..376] == [0; 208] and header[376..] == [0x43; 8]
  expect stack[..128] == new_stack(128)
  expect stack[128..608] == [0; 480] and stack[608..640] == [0x41; 32]
}

test "a set is saved for one changed bit, and omitted once that's changed back" {
  var task = task_using([]), stack = new_stack(1024)
  task.edit_set(:matrix)[each(0, 100, 255)] = 1
  expect save(task, edit stack, 1024).start == 384
  task.edit_set(:matrix).fill(0)
  expect save(task, edit stack, 1024).start == 640
}

test "a stack that's too small, or a top that's outside it, is left alone" {
  var stack = new_stack(896)
  task = task_using([:vector])
  expect save(task, edit stack, 895) fails NoRoom { missing: 64 }
  expect save(task, edit stack, 0) fails NoRoom { missing: 896 }
  for top in [-1, 897, Int.min_value(), Int.max_value()] {
    expect save(task, edit stack, top) fails OutsideStack { .. }
  }

  expect stack == new_stack(896)
  expect save(task, edit stack, 896).start == 0
}
