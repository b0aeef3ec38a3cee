// Why a find can be ranked before its signs are put right.
import ../costs { Costs }
import ../prices { steps_price }
import ../program { Step, buffers_needed }

// The steps are the same, apart from the signs and the order of the terms in a sum.
spec fn is_alike(one: Step, other: Step) -> Bool {
  one.target == other.target
    and (one.operation == other.operation
      or ((one.operation is :add(_, _) | :subtract(_, _))
        and (other.operation is :add(_, _) | :subtract(_, _))))
}

pub spec fn are_alike(one: [Step], other: [Step]) -> Bool {
  one.size == other.size and every at in 0..one.size { is_alike(one[at], other[at]) }
}

pub proof fn signs_are_free(one: [Step], other: [Step], input_count: Int, costs: Costs) {
  require are_alike(one, other)
  claim steps_price(one, costs) == steps_price(other, costs)
  claim buffers_needed(one, input_count) == buffers_needed(other, input_count)

  if one.size > 0 {
    signs_are_free(one[..one.size - 1], other[..one.size - 1], input_count, costs)
  }
}
