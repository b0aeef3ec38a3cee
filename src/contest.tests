import random
import ./costs { Costs, Fusions }
import ./find { Find }
import ./machine { max_search_temporaries }
import ./point { usual_points }
import ./recipe { Shape }
import ./samples { points_of, typical_costs }
import ./written_out { cost_written_out, expect_no_dear_step, surcharge }

test "a contest keeps to its points, budget and buffer limit, and the cheapest wins" (
  seed: u32,
  drawn: Costs,
  is_larger: Bool,
  extra_points: u8,
  budget: u8,
  limit: u8,
) {
  costs = each(Costs { ..drawn, offered: Fusions {} }, drawn)
  shape = Shape { left: 2, right: 2 + Int(is_larger) }
  var rng = random.new(seed)
  candidates =
    rng.sample(usual_points(16, 20, 64), shape.coefficient_count() + Int(extra_points) % 4)
  request = Request {
    shape,
    candidates,
    costs,
    buffer_limit: Int(limit) % 6,
    budget: 150 * Int(budget),
    word_bits: 64,
  }

  findings = hold_contest(request)
  expect findings.tried <= request.budget
  expect findings.standings.designs.all(design => design.points.all(point => candidates.has(point)))

  winner = findings.standings.winner() else {
    expect request.buffer_limit == 0  // Some fractions can't be cleared without a temporary.
    return
  }

  expect winner.verified.recipe.untangle.widths.size <= winner.points.size + request.buffer_limit
  for design in findings.standings.designs {
    expect costs.of_recipe(winner.verified.recipe) <= costs.of_recipe(design.verified.recipe)
  }
}

// Up to 10 products, with enough sets and moves for up to three rounds, or with hardly any.
fn drawn_request(seed: u32, costs: Costs) -> Request {
  var rng = random.new(seed)
  shape = Shape { left: rng.between(2, 5), right: rng.between(2, 6) }
  size = shape.coefficient_count()
  Request {
    shape,
    candidates: rng.sample(usual_points(rng.between(size + 3, 40), 12, 64), size + rng.below(4)),
    costs: if rng.below(2) == 0 { costs } else { Costs { ..typical_costs, add: rng.below(9) } },
    buffer_limit: 0,
    budget: rng.below(1 << rng.between(8, 19)),
    word_bits: 64,
  }
}

// Its words are about as narrow as its products allow, so some sets and untanglings don't fit.
fn narrow_request(seed: u32, costs: Costs) -> Request {
  var request = drawn_request(seed, costs), rng = random.stream(seed, 2)
  size = request.shape.coefficient_count()
  request.candidates = usual_points(size + rng.below(4), 20, 64)
  request.word_bits = rng.between(8, max(8, 3 * size - 6))
  request
}

fn expect_limit_never_hurts(request: Request) {
  var cheapest: Int? = none
  for buffer_limit in 0..=max_search_temporaries + 1 {
    cost = hold_contest(Request { ..request, buffer_limit }).standings.winner()?.cost
    if cheapest is some(before) { expect cost is some(now) and now <= before }
    cheapest = cost
  }
}

test "raising only the buffer limit never makes the winner dearer, or loses it" (
  seed: u32,
  costs: Costs,
) {
  expect_limit_never_hurts(drawn_request(seed, costs))
}

test "with narrow words, raising only the limit never makes the winner dearer, or loses it" (
  seed: u32,
  costs: Costs,
) {
  expect_limit_never_hurts(narrow_request(seed, costs))
}

// This is why the winner can't be dearer. It also fails where luck would have hidden the harm.
fn expect_higher_limits_keep_finds(request: Request) {
  var before = List<Find>()
  for buffer_limit in 0..=max_search_temporaries + 1 {
    finds = finds_of(run_race(Request { ..request, buffer_limit }).results)
    for lower in before {
      expect finds.any(
        find => find.draft.points == lower.draft.points and find.sketch == lower.sketch
      )
    }

    before = finds
  }
}

test "a higher buffer limit finds every recipe that a lower one does" (seed: u32, costs: Costs) {
  expect_higher_limits_keep_finds(drawn_request(seed, costs))
}

// The cost of a request's winner with these fused steps, given what it finds with none.
fn cost_with(offered: Fusions, request: Request, plain: Findings) -> Int {
  findings = hold_contest(Request { ..request, costs: Costs { ..request.costs, offered } })
  if plain.standings.winner() is some(winner) {
    expect findings.standings.unfused_cost is some(cost) and cost <= winner.cost
  }

  expect findings.tried == plain.tried
  findings.standings.winner()?.cost else Int.max_value()
}

fn expect_offers_never_hurt(take request: Request, seed: u32) {
  var rng = random.stream(seed, 1)
  request.costs.offered = Fusions {}
  dearest = min(request.costs.add + 2 * request.costs.shift, 1_000_000)
  (add_shifted, add_multiple) = (rng.between(0, dearest), rng.between(0, dearest))

  var before = List.filled(3, Int.max_value())
  for buffer_limit in [0, 1, rng.between(2, max_search_temporaries)] {
    request.buffer_limit = buffer_limit
    plain = hold_contest(request)
    now = [
      Fusions { add_shifted },
      Fusions { add_multiple },
      Fusions { add_shifted, add_multiple },
    ].map(offered => cost_with(offered, request, plain))
    expect max(now[0], now[1]) <= (plain.standings.winner()?.cost else Int.max_value())
    expect now[2] <= min(now[0], now[1])
    for at in 0..3 { expect now[at] <= before[at] }
    before = now
  }
}

test "offering a fused step or raising the limit never makes the winner dearer, or loses it" (
  seed: u32,
  costs: Costs,
) {
  expect_offers_never_hurt(drawn_request(seed, costs), seed)
}

test "with narrow words, a fused step or a higher limit never makes the winner dearer, or loses it" (
  seed: u32,
  costs: Costs,
) {
  expect_offers_never_hurt(narrow_request(seed, costs), seed)
}

test "every find fits the words, and not just those that are printed" (seed: u32, costs: Costs) {
  request = narrow_request(seed, costs)
  race = run_race(request)
  for find in finds_of(race.results)
      + fuse(race.results, race.drafts, request.costs.offered, max_search_temporaries) {
    expect find.design().verified.recipe.fits_words(request.word_bits)
  }
}

fn expect_fused_steps_pay(take request: Request, seed: u32) {
  var rng = random.stream(seed, 1)
  pair = min(request.costs.add + request.costs.shift, 500_000)
  both = Fusions {
    add_shifted: rng.between(pair * 3 / 4, pair * 3 / 2),
    add_multiple: rng.between(pair / 2, 2 * pair),
  }

  request.costs.offered = [
    both,
    Fusions { ..both, add_shifted: none },
    Fusions { ..both, add_multiple: none },
  ][rng.below(3)]
  request.buffer_limit = rng.between(1, 6)

  findings = hold_contest(request)
  winner = findings.standings.winner() else return
  if winner.temporaries() == request.buffer_limit { return }

  recipe = winner.verified.recipe
  surcharges = (recipe.left.steps + recipe.right.steps).map(step => surcharge(step, request.costs))
  expect surcharges.all(extra => extra >= 0)
  expect_no_dear_step(winner)
  if cost_written_out(winner, _ => true) is some(cost) {
    expect findings.standings.unfused_cost is some(stated) and stated <= cost + surcharges.sum()
  }
}

test "the winner's fused steps pay, and are credited with no more than they save" (
  seed: u32,
  costs: Costs,
) {
  expect_fused_steps_pay(drawn_request(seed, costs), seed)
}

test "with narrow words, the winner's fused steps pay wherever plain ones would fit" (
  seed: u32,
  costs: Costs,
) {
  expect_fused_steps_pay(narrow_request(seed, costs), seed)
}

// With this many points, a few more moves in the last round lead to another recipe.
test "the moves that one number of temporaries leaves unspent don't go to another" {
  pieces = each(6..=9)
  size = 2 * pieces - 1
  expect_higher_limits_keep_finds(Request {
    shape: Shape { left: pieces, right: pieces },
    candidates: usual_points(size + 1, size - 1, 64),
    costs: typical_costs,
    buffer_limit: 0,
    budget: 60 * size.pow(4) * each(3, 9),
    word_bits: 64,
  })
}

test "the points are chosen by what the whole recipe costs" {
  findings = hold_contest(Request {
    shape: Shape { left: 3, right: 2 },
    candidates: points_of("3,2,1/2,1,0,-1,inf"),
    costs: typical_costs,
    buffer_limit: 1,
    budget: 750_000,
    word_bits: 64,
  })

  expect findings.set_count == 35
  winner = findings.standings.winner() else panic("no winner")
  expect winner.points == points_of("inf,0,1,-1")
  expect winner.temporaries() == 0
}

test "a set that leaves room is tried, even if the budget only covers a simpler one that doesn't" {
  eights = points_of("8,-8,1/8,-1/8")
  findings = hold_contest(Request {
    shape: Shape { left: 10, right: 9 },
    candidates: usual_points(18, 17, 64) + eights,
    costs: typical_costs,
    buffer_limit: each(0, 1),
    budget: 0,
    word_bits: 64,
  })

  expect findings.set_count == 2
  winner = findings.standings.winner() else panic("no winner")
  expect not winner.points.any(point => eights.has(point))
}

test "a set that leaves room in a narrow word is tried, even with no budget" {
  findings = hold_contest(Request {
    shape: Shape { left: 7, right: 7 },
    candidates: usual_points(17, 12, 28),
    costs: typical_costs,
    buffer_limit: 1,
    budget: 0,
    word_bits: 28,
  })

  expect findings.set_count == 2
  expect findings.standings.winner() is some(winner) and not winner.points.has(points_of("4")[0])
}

test "a temporary is used only if it's allowed and it pays" {
  findings = hold_contest(Request {
    shape: Shape { left: 4, right: 4 },
    candidates: usual_points(7, 6, 64),
    costs: typical_costs,
    buffer_limit: 1000,
    budget: 150_000,
    word_bits: 64,
  })

  frugal = findings.standings.runners_up().last() else panic("none without a temporary")
  winner = findings.standings.winner() else panic("no winner")
  expect frugal.temporaries() == 0 and winner.temporaries() == 1
  expect winner.cost < frugal.cost
}
