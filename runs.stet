// A fast test for a run of one byte, which finds both unused sets and stray bytes in a frame.

must not panic

// Whether each of the bytes is `byte`.
pub fn is_run_of(bytes: [u8], byte: u8) -> Bool {
  claim result == every each_byte in bytes { each_byte == byte }

  // Comparing the bytes with themselves, one place along, runs at the speed of memcmp.
  bytes.is_empty() or (bytes[0] == byte and bytes[1..] == bytes[..bytes.size - 1])
}
