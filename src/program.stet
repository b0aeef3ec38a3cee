// A straight run of additions, shifts and exact divisions on numbered buffers.
import ./magnitudes { max_extra_bits }

pub type Bits = Int where 0 < it < 63
pub type Divisor = Int where it > 1 and it % 2 == 1

// A negative one is for subtracting a multiple.
pub type Factor = Int where 2 <= it < 1 << 62 or -(1 << 62) < it <= -2

// The signs of two terms y and z.
pub table Signs | first: Int | second: Int {
  sum           | 1          | 1   // y + z
  difference    | 1          | -1  // y - z
  reversed      | -1         | 1   // z - y
}

// Each Size is the number of a buffer. The last two are fused: they shift or multiply their second
// term on the way, and never store it.
pub type Operation =
  | add(Size, Size)
  | subtract(Size, Size)
  | shift_left(Size, Bits)
  | shift_right(Size, Bits)
  | divide(Size, Divisor)
  | add_shifted(Size, Size, Bits, Signs)
  | add_multiple(Size, Size, Factor)

pub data Step { target: Size, operation: Operation } where may_write(operation, target)

// A multiple is only added in place, and from another buffer.
fn may_write(operation: Operation, target: Size) -> Bool {
  if operation is :add_multiple(first, second, _) {
    first == target and second != target
  } else {
    true
  }
}

pub type ExtraBits = Int where 0 <= it <= max_extra_bits

// How much wider a buffer is than a piece, or than a product of two pieces. A signed buffer needs
// one more bit for its sign.
pub data Width { extra_bits: ExtraBits = 0, is_signed: Bool = false }

// The inputs are in the first buffers. Each other buffer comes into use, in order, when a step
// first writes it.
pub data Program {
  steps: List<Step>,
  widths: List<Width>,  // one for each buffer
  outputs: List<Size>,  // the buffers that hold the results
}

// The buffers that an operation reads. It's the same one twice if there's only one.
pub fn Operation.sources(self) -> (Size, Size) {
  match self {
    :add(first, second) | :subtract(first, second) => (first, second)
    :shift_left(source, _) | :shift_right(source, _) => (source, source)
    :divide(source, _) => (source, source)
    :add_shifted(first, second, _, _) | :add_multiple(first, second, _) => (first, second)
  }
}

pub fn has_fused_step(steps: [Step]) -> Bool {
  steps.any(step => step.operation is :add_shifted(_, _, _, _) | :add_multiple(_, _, _))
}

// A buffer, and a left shift that has still to be made.
pub data Term { buffer: Size, bits: Int = 0 }

// Adds or subtracts two terms. Only one of them can have a shift.
pub fn combination(first: Term, second: Term, subtracts: Bool) -> Operation {
  require first.bits == 0 or second.bits == 0

  (y, z) = (first.buffer, second.buffer)
  if first.bits > 0 {
    :add_shifted(z, y, first.bits, if subtracts { :reversed } else { :sum })
  } else if second.bits > 0 {
    :add_shifted(y, z, second.bits, if subtracts { :difference } else { :sum })
  } else if subtracts {
    :subtract(y, z)
  } else {
    :add(y, z)
  }
}

// How many buffers it takes to hold the inputs and all that these steps write.
pub spec fn buffers_needed(steps: [Step], input_count: Int) -> Int {
  claim result >= input_count

  step = steps.last() else return input_count
  max(buffers_needed(steps[..steps.size - 1], input_count), step.target + 1)
}

pub fn count_buffers(steps: [Step], input_count: Size) -> Int {
  claim result == buffers_needed(steps, input_count)

  var count: Int = input_count
  for step in steps { count = max(count, step.target + 1) }
  count
}
