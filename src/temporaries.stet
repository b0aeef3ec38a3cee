// The search spreads values over all the temporaries that it's allowed. This packs them into as few
// as are ever needed at once.
import ./program { Operation, Step }

// Whether the value in a temporary is still to be read.
pub fn is_needed(buffer: Size, later_steps: [Step]) -> Bool {
  for step in later_steps {
    (first, second) = step.operation.sources()
    if first == buffer or second == buffer { return true }
    if step.target == buffer { return false }
  }

  false
}

fn renumbered(operation: Operation, number: fn(Size) -> Size) -> Operation {
  match operation {
    :add(first, second) => :add(number(first), number(second))
    :subtract(first, second) => :subtract(number(first), number(second))
    :shift_left(source, bits) => :shift_left(number(source), bits)
    :shift_right(source, bits) => :shift_right(number(source), bits)
    :divide(source, divisor) => :divide(number(source), divisor)
    :add_shifted(first, second, bits, signs) =>
      :add_shifted(number(first), number(second), bits, signs)
    :add_multiple(first, second, factor) => :add_multiple(number(first), number(second), factor)
  }
}

// Renumbers the buffers from `product_count` on.
pub fn pack_temporaries(steps: [Step], product_count: Size) -> List<Step> {
  // For each new buffer, the old one whose value it holds.
  var owners = List<Size?>.filled_by(product_count, buffer => buffer), packed = List<Step>()
  for at, step in steps {
    operation = renumbered(step.operation, source => {
      owners.find(source) else panic("a temporary was read before it was written")
    })

    if step.target < product_count {
      packed.push(Step { ..step, operation })
      continue
    }

    for edit owner in owners[product_count..] {
      if owner is some(old_buffer)
          and (old_buffer == step.target or not is_needed(old_buffer, steps[at + 1..])) {
        owner = none
      }
    }

    if not owners.has(none) { owners.push(none) }
    target = owners.find(none) else panic("no buffer is free")
    owners[target] = step.target
    packed.push(Step { target, operation })
  }

  packed
}

// Renumbers the buffers from `product_count` on in the order that they're first written, and lets
// none share.
pub fn in_order_of_use(steps: [Step], product_count: Size) -> List<Step> {
  var order = List.filled_by(product_count, buffer => buffer)
  for step in steps { _ = order.push_unique(step.target) }

  steps.map(step => Step {
    target: place_of(step.target, order),
    operation: renumbered(step.operation, source => place_of(source, order)),
  })
}

fn place_of(buffer: Size, order: [Int]) -> Size {
  order.find(buffer) else panic("a temporary was never written")
}
