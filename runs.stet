// A fast test for a run of one byte, which finds both unused sets and stray bytes in a frame.

must not panic

// Whether each of the bytes is `byte`.
pub fn is_run_of(bytes: [u8], byte: u8) -> Bool {
  claim result == every each_byte in bytes { each_byte == byte }

  proof repeats_first(bytes, bytes.size)

  // Comparing the bytes with themselves, one place along, runs at the speed of memcmp.
  bytes.is_empty() or (bytes[0] == byte and bytes[1..] == bytes[..bytes.size - 1])
}

proof fn repeats_first(bytes: [u8], count: Int) {
  require 0 <= count <= bytes.size

  claim if count > 0 and bytes[1..] == bytes[..bytes.size - 1] {
    every at in 0..count { bytes[at] == bytes[0] }
  }

  if count > 0 { repeats_first(bytes, count - 1) }
}
