// Writes a find's fused steps out as shifts and additions. A retracing can't always do that, since
// some of its tactics have no plain form. That shows which fused steps pay, and what they save.
import ./costs { Costs }
import ./digits { Digits }
import ./draft { Draft }
import ./find { Find }
import ./program { Operation, Program, Step, Width, has_fused_step }
import ./symbolic { Form, fit_widths, form_after, store, widened }
import ./temporaries { in_order_of_use, is_needed }
import ./word_size { program_fits_words }

// The plain steps that do a step's work, with each shifted value in `scratch`. It's none if they'd
// overwrite what they have still to read.
fn plain_steps(step: Step, scratch: Size, costs: Costs) -> List<Step>? {
  var steps = List<Step>()
  match step.operation {
    :add_shifted(first, second, bits, signs) => {
      if scratch == first { return none }
      steps.push(Step { target: scratch, operation: costs.left_shift(second, bits) })
      steps.push(Step {
        ..step,
        operation: match signs {
          :sum => :add(first, scratch)
          :difference => :subtract(first, scratch)
          :reversed => :subtract(scratch, first)
        },
      })
    }
    :add_multiple(first, second, factor) => {
      digits = Digits(factor.abs())
      if scratch == first or (scratch == second and digits.size() > 1) { return none }
      for digit in digits {
        var term = second
        if digit.exponent > 0 {
          steps.push(Step { target: scratch, operation: costs.left_shift(second, digit.exponent) })
          term = scratch
        }

        subtracts = digit.is_negative != (factor < 0)
        steps.push(Step {
          ..step,
          operation: if subtracts { :subtract(first, term) } else { :add(first, term) },
        })
      }
    }
    else => steps.push(step)
  }

  steps
}

// Whether it's a fused step that costs more than its plain steps.
fn is_dear(step: Step, costs: Costs) -> Bool {
  unused = max(step.operation.sources().0, step.operation.sources().1) + 1
  plain = plain_steps(step, unused, costs) else panic("an unused buffer is read")
  costs.of_steps(plain) < costs.of(step.operation)
}

// What each buffer holds partway through an untangling, and how wide it has to be for all of it.
type Buffers { forms: List<Form>, widths: List<Width> }

fn Buffers.run(edit self, steps: [Step]) {
  for step in steps {
    @forms[step.target] = form_after(step.operation, @forms)
    @widths[step.target] = widened(@widths[step.target], @forms[step.target])
  }
}

// Runs a step's plain steps, by way of the first buffer that's free and has room. It returns none,
// and runs nothing, if there's no such buffer.
fn Buffers.run_plainly(edit self, step: Step, later_steps: [Step], draft: Draft) -> List<Step>? {
  for scratch in 0..@widths.size {
    is_temporary = scratch >= draft.points.size
    is_free = scratch == step.target or (is_temporary and not is_needed(scratch, later_steps))
    if not is_free { continue }

    steps = plain_steps(step, scratch, draft.costs) else continue
    var after = copy self
    after.run(steps) catch :too_wide { continue }
    if program_fits_words(Program { steps, widths: after.widths, outputs: [] }, draft.word_bits) {
      self = after
      return steps
    }
  }

  none
}

// The find's steps, with each chosen one written out if it can be with `spare` more temporaries.
fn unfused_steps(find: Find, spare: Size, is_chosen: fn(Step) -> Bool) -> List<Step> {
  (fused, products) = (find.sketch.steps, find.products())
  var buffers = Buffers { widths: fit_widths(products, fused, []).widths, forms: products }
  buffers.widths.grow_by(spare, Width {})
  buffers.forms.grow_to(buffers.widths.size, [])

  var steps = List<Step>()
  for at, step in fused {
    if is_chosen(step) and buffers.run_plainly(step, fused[at + 1..], find.draft) is some(plain) {
      steps.extend(plain)
    } else {
      buffers.run([step])
      steps.push(step)
    }
  }

  in_order_of_use(steps, find.draft.points.size)
}

fn unfused(find: Find, spare: Size, is_chosen: fn(Step) -> Bool) -> Find {
  claim identical(result.draft, find.draft)

  steps = unfused_steps(find, spare, is_chosen) catch flaw {
    panic("a find's fused steps can't be written out: {flaw}")
  }

  find.with_steps(steps)
}

// A value that takes a narrow word's top bit can't share a buffer with a signed one. So two more
// temporaries have room for every shifted value that fits.
const max_spare = 2

// The find with its dear steps written out, as far as they can be with each number of temporaries.
pub fn without_dear_steps(find: Find) -> List<Find> {
  claim every other in result { identical(other.draft, find.draft) }

  costs = find.draft.costs
  var finds = List<Find>()
  for spare in 0..max_spare + 1 {
    latest = finds.last() else find
    if not latest.sketch.steps.any(step => is_dear(step, costs)) { break }
    finds.push(unfused(find, spare, step => is_dear(step, costs)))
  }

  finds
}

// The find with each fused step of its untangling written out, unless that doesn't fit.
pub fn in_plain_steps(find: Find) -> Find {
  claim identical(result.draft, find.draft)

  if not has_fused_step(find.sketch.steps) { return find }
  unfused(find, max_spare, step => has_fused_step([step]))
}
