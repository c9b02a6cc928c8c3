// Unsigned numbers of odd widths, with the most significant byte first.

pub fn put(edit out: List<u8>, number: Int, width: Int) {
  require 0 <= width <= 7, 0 <= number < 1 << (8 * width)
  decreases width
  claim out == old out + big_endian_bytes(number, width)

  if width == 0 { return }
  put(edit out, number / 256, width - 1)
  out.push(u8(number % 256))
}

test "a number fills its width" {
  var out: List<u8> = [9]
  put(edit out, 0x01_0203, 5)
  expect out == [9, 0, 0, 1, 2, 3]
}
