import ./samples { fused_costs, step, typical_costs, wide_machine }
import ./symbolic { Form, form_after, store }
import ./costs { Costs, Fusions }

fn row_of(take entries: List<Int>) -> Row { Row.of(entries) else panic("the row is too large") }

const plain = Tactic {
  divides_target: false,
  divides_source: false,
  shifts_target: false,
  supply: :in_place,
}

// Cancels the first entry of buffer 0 by buffer 1, and returns the plan and the new row.
fn planned(
  target: Row,
  source: Row,
  scales: (Int, Int),
  tactic: Tactic,
  temporaries: Size,
  costs: Costs = typical_costs,
) -> (Plan, Row)? {
  var reduced = Row.empty()
  var plan = Plan(Machine { ..wide_machine(costs, 2, temporaries), usable: costs.offered })
  cancellation = try reduced.set_to_reduced(target, source, 0)
  plan.start(Scaled { buffer: 0, scale: scales.0 }, Scaled { buffer: 1, scale: scales.1 }, Stash {})
  if plan.cancel(target, source, cancellation, tactic) { (plan, reduced) } else { none }
}

fn scaled(row: Row, scale: Int) -> Form { row.entries.map(entry => entry * scale) }

type Small = Int where -40 <= it <= 40 and it != 0

fn expect_true_plan(
  entries: [Small; 4],
  scales: (Small, Small),
  tactic: Tactic,
  temporaries: Size,
  costs: Costs,
) {
  target = row_of([entries[0], entries[1], 1])
  source = row_of([entries[2], entries[3], 0])
  (plan, reduced) = planned(target, source, scales, tactic, temporaries, costs) else return

  var forms: List<Form> = [scaled(target, scales.0), scaled(source, scales.1)]
  for each_step in plan.steps {
    store(edit forms, each_step.target, form_after(each_step.operation, forms))
  }

  expect reduced.entries[0] == 0
  expect forms[0] == scaled(reduced, plan.target.scale)
  expect forms[1] == scaled(source, plan.source.scale)
  expect forms.size <= 2 + plan.machine.temporaries
  expect plan.cost == costs.of_steps(plan.steps)
  for slot, held in plan.stash.held {
    if held is some(multiple) { expect forms[2 + slot] == scaled(source, multiple.scale) }
  }

  // Only a multiplied addition can be what first makes a buffer negative.
  if not costs.offered.is_empty()
      and min(scales.0, scales.1) > 0
      and tactic.supply is not :multiplied {
    expect plan.target.scale > 0
  }
}

test "every tactic's steps leave the rows and scales that its plan says" (
  entries: [Small; 4],
  scales: (Small, Small),
  tactic: Tactic,
  temporaries: u8,
  prices: (u8?, u8?),
) {
  offered = each(
    Fusions {},
    Fusions {
      add_shifted: prices.0.map(cost => cost % 8),
      add_multiple: prices.1.map(cost => cost % 8),
    },
  )
  for supply in Supply.all {
    expect_true_plan(entries, scales, Tactic { ..tactic, supply }, Int(temporaries) % 3, Costs {
      ..typical_costs,
      offered,
    })
  }
}

fn steps_to_cancel_twice(tactic: Tactic) -> List<Step>? {
  planned(row_of([2, 1]), row_of([1, 0]), (1, 1), tactic, 1).map(((plan, _)) => copy plan.steps)
}

test "each supply has its own way to subtract twice the source" {
  expect steps_to_cancel_twice(plain) == [step(1, :shift_left(1, 1)), step(0, :subtract(0, 1))]
  expect steps_to_cancel_twice(Tactic { ..plain, supply: :temporary })
    == [step(2, :shift_left(1, 1)), step(0, :subtract(0, 2))]
  expect steps_to_cancel_twice(Tactic { ..plain, supply: :repeated })
    == [step(0, :subtract(0, 1)), step(0, :subtract(0, 1))]
}

test "tripling the target takes a temporary" {
  expect planned(row_of([1, 1]), row_of([3, 1]), (1, 1), plain, 0) is none
  expect planned(row_of([1, 1]), row_of([3, 1]), (1, 1), plain, 1) is not none
}

// The steps that cancel the first entry of a row of two, by another.
fn fused_steps(
  target: List<Int>,
  source: List<Int>,
  tactic: Tactic,
  temporaries: Size = 0,
) -> List<Step>? {
  (plan, _) = try planned(row_of(target), row_of(source), (1, 1), tactic, temporaries, fused_costs)
  copy plan.steps
}

test "a fused step takes in a shift of either buffer, or a whole multiple of the source" {
  shifted = Tactic { ..plain, supply: :shifted }
  expect fused_steps([4, 1], [1, 0], shifted) == [step(0, :add_shifted(0, 1, 2, :difference))]
  expect fused_steps([4, -1], [1, 0], shifted) == [step(0, :add_shifted(0, 1, 2, :reversed))]
  expect fused_steps([1, 1], [4, 1], Tactic { ..shifted, shifts_target: true })
    == [step(0, :add_shifted(1, 0, 2, :reversed))]
  expect fused_steps([22, 1], [1, 0], Tactic { ..plain, supply: :multiplied })
    == [step(0, :add_multiple(0, 1, -22))]
}

test "a fused supply needs its kind to be on offer" {
  tactic = Tactic { ..plain, supply: each(Supply.shifted, Supply.multiplied) }
  expect steps_to_cancel_twice(tactic) is none
}

test "fused steps multiply the target in place if they can, and otherwise in the cheapest way" {
  cancel = step(0, :subtract(0, 1))
  expect fused_steps([1, 1], [45, 1], plain) == [
    step(0, :add_shifted(0, 0, 4, :reversed)),
    step(0, :add_shifted(0, 0, 2, :reversed)),
    cancel,
  ]
  expect fused_steps([1, 1], [19, 1], plain) is none
  expect fused_steps([1, 1], [19, 1], plain, 1)
    == [step(2, :add_shifted(0, 0, 2, :sum)), step(0, :add_shifted(0, 2, 2, :reversed)), cancel]
  expect fused_steps([1, 1], [1367, 1], plain, 1)
    == [step(2, :shift_left(0, 1)), step(0, :add_multiple(0, 2, 683)), cancel]
}

expect planned(row_of([1 << 30, 1]), row_of([1, 1 << 30]), (1, 1), plain, 1) is none
