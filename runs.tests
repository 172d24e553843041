test "one wrong bit is noticed wherever it is" {
  byte = each(u8(0x00), 0xff)
  var bytes = List.filled(each(0, 1, 16, 48, 64, 208), byte)
  expect is_run_of(bytes, byte)
  for bit in 0..bytes.size * 8 {
    bytes[bit / 8] ^= u8(1) << (bit % 8)
    expect not is_run_of(bytes, byte)
    bytes[bit / 8] = byte
  }
}
