import codec
import ./samples { in_order, measured, sky }

test "the format, worked by hand" {
  // Satellites 1 and 64 and signals 2 and 32 make four cells, of which the second has no value.
  sent = [measured(1, 2), measured(64, 2), measured(64, 32)]
  bytes = encode(sent)
  expect codec.hex(bytes[..13]) == "8000000000000001" + "40000001" + "b0"

  // 102.000 m, -201.000 cycles and 3 dB-Hz.
  expect codec.hex(bytes[13..24]) == "0000018e70" + "7ffffceed8" + "03"
  expect decode(bytes) == sent
}

test "any measurements read back" (measurements: List<Measurement>) {
  sent = in_order(measurements)
  expect decode(encode(sent)) == sent
  expect encode(sent).size == byte_count(sent)
}

test "every cell at once reads back" { expect decode(encode(sky(64, 32))) == sky(64, 32) }

test "readings that don't match the masks are refused" {
  bytes = encode(sky(2, 2))
  for size in 0..bytes.size { expect decode(bytes[..size]) fails cursor.Error { .. } }
  expect decode(bytes + [0]) fails ExtraBytes {}
}
