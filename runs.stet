// A fast test for a run of one byte, which finds both unused sets and stray bytes in a frame.

must not panic

// Whether each of the bytes is `byte`. Every set and every gap in a frame is a multiple of 16
// bytes.
pub fn is_run_of(bytes: [u8], byte: u8) -> Bool {
  require bytes.size % 16 == 0

  tested claim result == every each_byte in bytes { each_byte == byte }

  word = u64(byte) * 0x0101_0101_0101_0101
  for at in 0..bytes.size by 16 {
    if (bytes.load_le64(at) ^ word) | (bytes.load_le64(at + 8) ^ word) != 0 { return false }
  }

  true
}
