// Bit masks. A mask chooses among some candidates, with one bit for each. The first candidate has
// the highest bit of the first byte, and zeros fill the last byte.

// Returns how many bytes a mask over this many candidates takes.
pub fn byte_count(candidates: Size) -> Size { (candidates + 7) / 8 }

// Whether the mask marks just those candidates which are among `chosen`.
pub spec fn marks<T: Equal + Exact>(mask: [u8], candidates: [T], chosen: [T]) -> Bool {
  mask.size == (candidates.size + 7) / 8 and every at in 0..candidates.size {
    has_bit(mask[at / 8], at % 8) == chosen.has(candidates[at])
  }
}

pub fn encode<T: Equal + Copy>(candidates: [T], chosen: [T]) -> List<u8> {
  claim marks(result, candidates, chosen)

  var mask = List.filled(byte_count(candidates.size), u8(0))
  for at, candidate in candidates {
    invariant every other in 0..candidates.size {
      has_bit(mask[other / 8], other % 8) == (other < at and chosen.has(candidates[other]))
    }

    if chosen.has(candidate) { mask[at / 8] = with_bit(mask[at / 8], at % 8) }
  }

  mask
}

// Returns the candidates that the mask marks, in their order.
pub fn decode<T: Equal + Copy>(candidates: [T], mask: [u8]) -> List<T> {
  require mask.size == byte_count(candidates.size)
  claim every chosen: List<T> {
    if marks(mask, candidates, chosen) { result == candidates.filter(each => chosen.has(each)) }
  }

  var marked = List<T>()
  for at, candidate in candidates {
    invariant every chosen: List<T> {
      if marks(mask, candidates, chosen) {
        marked == candidates[..at].filter(each => chosen.has(each))
      }
    }

    if has_bit(mask[at / 8], at % 8) { marked.push(candidate) }
  }

  marked
}

type BitIndex = Int where 0 <= it < 8

fn has_bit(byte: u8, index: BitIndex) -> Bool { byte & (u8(0x80) >> index) != 0 }

fn with_bit(byte: u8, index: BitIndex) -> u8 {
  claim every other in 0..8 {
    has_bit(result, other) == (other == index or has_bit(byte, other))
  } by bits

  byte | (u8(0x80) >> index)
}

test "the first candidate has the highest bit" {
  candidates = [1, 2, 3, 4, 5, 6, 7, 8, 9, 10]
  expect encode(candidates, [10, 1, 3, 1]) == [0b1010_0000, 0b0100_0000]
  expect decode(candidates, [0b1010_0000, 0b0100_0000]) == [1, 3, 10]
}
