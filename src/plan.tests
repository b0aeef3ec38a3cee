import ./samples { step, typical_costs }
import ./symbolic { Form, form_after, store }

fn row_of(take entries: List<Int>) -> Row { Row.of(entries) else panic("the row is too large") }

const plain = Tactic {
  divides_target: false,
  divides_source: false,
  shifts_target: false,
  supply: :in_place,
}

// Cancels the first entry of buffer 0 by buffer 1, and returns the plan and the new row.
fn planned(
  target: Row,
  source: Row,
  scales: (Int, Int),
  tactic: Tactic,
  temporaries: Size,
) -> (Plan, Row)? {
  var reduced = Row.empty()
  var plan = Plan(Machine { costs: typical_costs, product_count: 2, temporaries })
  cancellation = try reduced.set_to_reduced(target, source, 0)
  plan.start(Scaled { buffer: 0, scale: scales.0 }, Scaled { buffer: 1, scale: scales.1 }, Stash {})
  if plan.cancel(target, source, cancellation, tactic) { (plan, reduced) } else { none }
}

fn scaled(row: Row, scale: Int) -> Form { row.entries.map(entry => entry * scale) }

type Small = Int where -40 <= it <= 40 and it != 0

test "every tactic's steps leave the rows and scales that its plan says" (
  entries: [Small; 4],
  scales: (Small, Small),
  tactic: Tactic,
  temporaries: u8,
) {
  target = row_of([entries[0], entries[1], 1])
  source = row_of([entries[2], entries[3], 0])
  (plan, reduced) = planned(target, source, scales, tactic, Int(temporaries) % 3) else return

  var forms: List<Form> = [scaled(target, scales.0), scaled(source, scales.1)]
  for each_step in plan.steps {
    store(edit forms, each_step.target, form_after(each_step.operation, forms))
  }

  expect reduced.entries[0] == 0
  expect forms[0] == scaled(reduced, plan.target.scale)
  expect forms[1] == scaled(source, plan.source.scale)
  expect forms.size <= 2 + plan.machine.temporaries
  expect plan.cost == typical_costs.of_steps(plan.steps)
  for slot, held in plan.stash.held {
    if held is some(multiple) { expect forms[2 + slot] == scaled(source, multiple.scale) }
  }
}

fn steps_to_cancel_twice(tactic: Tactic) -> List<Step>? {
  planned(row_of([2, 1]), row_of([1, 0]), (1, 1), tactic, 1).map(((plan, _)) => copy plan.steps)
}

test "each supply has its own way to subtract twice the source" {
  expect steps_to_cancel_twice(plain) == [step(1, :shift_left(1, 1)), step(0, :subtract(0, 1))]
  expect steps_to_cancel_twice(Tactic { ..plain, supply: :temporary })
    == [step(2, :shift_left(1, 1)), step(0, :subtract(0, 2))]
  expect steps_to_cancel_twice(Tactic { ..plain, supply: :repeated })
    == [step(0, :subtract(0, 1)), step(0, :subtract(0, 1))]
}

test "tripling the target takes a temporary" {
  expect planned(row_of([1, 1]), row_of([3, 1]), (1, 1), plain, 0) is none
  expect planned(row_of([1, 1]), row_of([3, 1]), (1, 1), plain, 1) is not none
}

expect planned(row_of([1 << 30, 1]), row_of([1, 1 << 30]), (1, 1), plain, 1) is none
