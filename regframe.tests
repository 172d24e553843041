// Saving and restoring. Lost sets are in lost_sets.tests.
import ./helpers { edited, new_stack, task, wide }

// Returns why a frame is refused once some bytes are written at an offset in its header. Its first
// entry is for the vectors, and its second for the counters.
fn refusal_after_writing(offset: Int, bytes: [u8]) -> Malformed? {
  var stack = new_stack(1024), live = task(1, [:mask], wide)
  receipt = save(task(1, [:vector, :counter], wide), edit stack, 1024)
  stack[receipt.header + offset..][..bytes.size].copy_from(bytes)
  restore_into(edit live, receipt, stack) catch Malformed(reason) {
    expect live == task(1, [:mask], wide)
    return reason
  }

  none
}

// Saving.

test "a task that uses no set gets exactly the older header" {
  var stack = new_stack(500)
  receipt = save(task(1, on: wide), edit stack, 460)
  expect receipt == Receipt { model: wide, start: 64, header: 64, status: 0x0305, offsets: [0; 5] }

  var expected = concat([new_stack(64), "FRAM", [0, 0, 0, 0]])
  expected.extend([0x01, 0x77, 0x66, 0x55, 0x44, 0x33, 0x22, 0x11, 5, 3, 0, 0, 0, 0, 0, 0])
  for number in 0..16 { expected.put_le64(u64(100 + number)) }
  expected.grow_by(232, 0)
  expect stack == expected + new_stack(52)
}

test "a frame with a set in each area, worked by hand" {
  var stack = new_stack(1024)
  saved = edited(edited(task(1, on: wide), :counter, 3, [0x43; 8]), :vector, 15, [0x41; 32])
  receipt = save(saved, edit stack, 1024)
  expect receipt.header == 640 and receipt.start == 128
  expect receipt.offsets == [0, -512, 0, 352, 0]
  header = stack[640..]
  expect header[4..8] == [0, 2, 0, 0]
  expect header[152..160] == [2, 0, 2, 0, 0x00, 0xfe, 0xff, 0xff]  // 512 bytes at -512
  expect header[160..168] == [4, 32, 0, 0, 0x60, 0x01, 0, 0]       // 32 bytes at 352
  expect header[168..376] == [0; 208] and header[376..] == [0x43; 8]
  expect stack[..128] == new_stack(128)
  expect stack[128..608] == [0; 480] and stack[608..640] == [0x41; 32]
}

test "a set is saved for one changed bit, and omitted once that's changed back" {
  var saved = task(1, on: wide), stack = new_stack(1024)
  saved.edit_set(:matrix)[each(0, 100, 255)] = 1
  expect save(saved, edit stack, 1024).start == 384
  saved.edit_set(:matrix).fill(0)
  expect save(saved, edit stack, 1024).start == 640
}

test "a stack that's too small, or a top that's outside it, is left alone" {
  var stack = new_stack(896)
  saved = task(1, [:vector], wide)
  expect save(saved, edit stack, 895) fails NoRoom { missing: 1 }
  expect save(saved, edit stack, 0) fails NoRoom { missing: 896 }
  for top in [-1, 897, Int.min_value(), Int.max_value()] {
    expect save(saved, edit stack, top) fails OutsideStack { .. }
  }

  expect stack == new_stack(896)
  expect save(saved, edit stack, 896).start == 0
}

// The floats and the counters fill most of the spare area, so the masks' 48 bytes overflow.
test "a stack that's larger by what NoRoom says is missing has just enough room" {
  saved = task(1, [:float, :counter, :mask], Model {
    has_float: true,
    has_counter: true,
    vector_width: 48,
  })

  var stack = new_stack(448)
  expect save(saved, edit stack, 448).start == 16
  expect save(saved, edit stack, 384) fails NoRoom { missing: 64 }
  expect save(saved, edit stack, 447) fails NoRoom { missing: 1 }
}

test max_frame_size {
  Model {}                                      => 447
  Model { has_counter: true, vector_width: 16 } => 831
  Model { has_float: true, has_counter: true, vector_width: 256, matrix_width: 256 } => 70_527
}

// Restoring.

test "an unedited frame restores every register" (sets: [RegisterSet], slack: u8) {
  var stack = new_stack(), saved = task(1, sets, wide)
  expect restore(save(saved, edit stack, 2048 - Int(slack)), stack) == saved

  // So it does if only each set's last register was written.
  for set in sets {
    saved.edit_set(set)[..wide.size_of(set) - wide.width_of(set)].fill(set.initial_byte)
  }

  stack = new_stack()
  expect restore(save(saved, edit stack, 2048 - Int(slack)), stack) == saved
}

test "an omitted set returns to its initial state, though the handler has used it" {
  var stack = new_stack(), live = task(1, RegisterSet.all, wide)
  receipt = save(task(1, [:float], wide), edit stack, 2048)
  restore_into(edit live, receipt, stack)
  expect live == task(1, [:float], wide)
  expect live.read(:mask, 7) == [0xff; 4] and live.read(:vector, 15) == [0; 32]
}

test "nested frames restore their own tasks" {
  var stack = new_stack(4096)
  outer = save(task(1, [:matrix, :mask], wide), edit stack, 4096)
  inner = save(task(1, [:vector], wide), edit stack, outer.start)
  expect restore(inner, stack) == task(1, [:vector], wide)
  expect restore(outer, stack) == task(1, [:matrix, :mask], wide)
}

// A receipt doesn't identify its frame, as README.md says.
test "an old receipt restores a later task that was saved in the same place" {
  var stack = new_stack()
  old_receipt = save(task(1, on: wide), edit stack, 2048)
  _ = save(task(1, [:vector], wide), edit stack, 2048)
  expect restore(old_receipt, stack) == task(1, [:vector], wide)
}

// Privileged bits.

test "only the status's low byte can be changed" {
  var stack = new_stack(1024), live = task(1, [:mask], wide)
  receipt = save(task(1, [:float], wide), edit stack, 1024)
  bit = each(0..64)
  stack.store_le64(receipt.header + 16, 0x0305 ^ (u64(1) << bit))
  if bit < 8 {
    expect restore(receipt, stack).status == 0x0305 ^ (u64(1) << bit)
  } else {
    expect restore_into(edit live, receipt, stack) fails PrivilegedChange { .. }
    expect live == task(1, [:mask], wide)
  }
}

test "a refusal names the privileged bits that changed" {
  var stack = new_stack(1024)
  receipt = save(task(1, on: wide), edit stack, 1024)
  stack.store_le64(receipt.header + 16, 0x06ff)
  expect restore(receipt, stack) fails PrivilegedChange { bits: 0x0500 }
}

test "a frame that's malformed and changes privileged bits is reported as malformed" {
  var stack = new_stack(1024)
  receipt = save(task(1, on: wide), edit stack, 1024)
  stack.store_le64(receipt.header + 16, 0x06ff)
  stack[receipt.header + 383] = 1
  expect restore(receipt, stack) fails :stray_bytes
}

// Malformed frames.

test "a malformed frame restores nothing, and says what's wrong" {
  expect refusal_after_writing(0, "FRAN") == :bad_magic
  expect refusal_after_writing(4, [0xff; 4]) == :wrong_overflow_size
  expect refusal_after_writing(152, [0]) == :unknown_set(0)
  expect refusal_after_writing(160, [6]) == :unknown_set(1)
  expect refusal_after_writing(160, [2]) == :repeated_set(1)
  expect refusal_after_writing(161, [16]) == :misplaced_set(1)
  expect refusal_after_writing(164, [16, 0]) == :misplaced_set(1)  // This would cover the status.
  expect refusal_after_writing(152, [0; 8]) == :stray_bytes        // The directory has a hole.
  expect refusal_after_writing(160, [0; 8]) == :stray_bytes        // The counters are left behind.
  expect refusal_after_writing(351, [1]) == :stray_bytes
  expect refusal_after_writing(352, [1]) is none
}

test "a frame has to be aligned, and all inside the stack" {
  var stack = new_stack(1024)
  receipt = save(task(1, [:vector], wide), edit stack, 1024)
  expect restore(receipt, stack[..1023]) fails :outside_stack
  expect restore(Receipt { ..receipt, header: 448 }, stack[192..]) fails :outside_stack
  expect restore(Receipt { ..receipt, header: 632 }, stack[8..]) fails :misaligned
  expect restore(Receipt { ..receipt, header: 512 }, stack[128..]) == task(1, [:vector], wide)
}

test "a frame from a model with other sets is refused" {
  var stack = new_stack()
  receipt = save(task(1, [:vector], wide), edit stack, 2048)
  expect restore(Receipt { ..receipt, model: Model {} }, stack) fails :unknown_set(0)
  expect restore(
    Receipt { ..receipt, model: Model { vector_width: 48 } },
    stack,
  ) fails :misplaced_set(0)
}

// Messages.

test "each refusal says what's wrong" {
  expect "{NoRoom { missing: 64 }}" == "the stack is 64 bytes too small"
  expect "{OutsideStack { top: -1 }}" == "address -1 is outside the stack"
  expect "{Omitted { set: :mask }}" == "the mask set isn't in the frame"
  expect "{Malformed.outside_stack}" == "the frame isn't all inside the stack"
  expect "{Malformed.misaligned}" == "the frame's header isn't aligned"
  expect "{Malformed.bad_magic}" == "there's no frame's header at that address"
  expect "{Malformed.unknown_set(1)}"
    == "directory entry 1 names a set that this model doesn't have"
  expect "{Malformed.repeated_set(2)}" == "directory entry 2 repeats a set"
  expect "{Malformed.wrong_overflow_size}" == "the overflow area's size doesn't match the directory"
  expect "{Malformed.stray_bytes}" == "an unused part of the frame isn't zero"
  expect "{Malformed.lost_set(:mask)}" == "the mask set isn't where it was saved"
}
