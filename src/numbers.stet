// The numbers that arrays of words stand for. The claims about word arithmetic are stated in these
// terms, and none of this is built.

pub spec fn radix() -> Int { 1 << 64 }

// What a 1 is worth in the word at this position.
pub spec fn place(position: Int) -> Int {
  claim result >= 1

  if position <= 0 { 1 } else { radix() * place(position - 1) }
}

pub spec fn unsigned(number: [u64]) -> Int {
  claim 0 <= result < place(number.size)

  top = number.last() else return 0
  unsigned(number[..number.size - 1]) + top * place(number.size - 1)
}

// In two's complement.
pub spec fn signed(number: [u64]) -> Int {
  top = number.last() else return 0
  unsigned(number) - if top >= 1 << 63 { place(number.size) } else { 0 }
}

// The words are what's left of this value, once all that doesn't fit in them is dropped.
pub spec fn wraps_to(value: Int, number: [u64]) -> Bool {
  opaque
  (value - unsigned(number)) % place(number.size) == 0
}
