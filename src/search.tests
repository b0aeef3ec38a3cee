import random
import ./costs { Costs }
import ./machine { max_search_temporaries }
import ./plain_search { plain_search }
import ./point { usual_points }
import ./recipe { Shape }
import ./row { mix }
import ./samples { points_of, typical_costs, wide_machine }
import ./search_result { SearchResult }
import ./searching { drafted, searched }

fn search(start: Tableau, points: [Point], machine: Machine, budget: Size) -> Outcome {
  var searcher = Searcher(machine.costs, machine.headroom)
  searcher.search(start, points, machine, budget)
}

// How many additions, shifts and divisions the untangling has, once it's verified.
fn counts(found: SearchResult) -> (Int, Int, Int) {
  steps = found.find.design().verified.recipe.untangle.steps
  additions = steps.count(step => step.operation is :add(_, _) | :subtract(_, _))
  divisions = steps.count(step => step.operation is :divide(_, _))
  (additions, steps.size - additions - divisions, divisions)
}

// Bodrato and Zanoni found these to be the best, in "Integer and polynomial multiplication: towards
// optimal Toom-Cook matrices" (2007).
test "it finds the best known sequences for Toom-2.5 and Toom-3" {
  costs = Costs { ..typical_costs, shift: 1 }
  small = drafted(Shape { left: 3, right: 2 }, points_of("0,1,-1,inf"), costs, 64)
  expect searched(small, small.machine(1), 10_000).map(counts) == (4, 1, 0)

  large = drafted(Shape { left: 3, right: 3 }, points_of("0,1,-1,-2,inf"), costs, 64)
  expect searched(large, large.machine(1), 1_000_000).map(counts) == (8, 3, 1)
}

test "dear shifts are traded for additions" {
  costs = Costs { ..typical_costs, shift: 100 }
  draft = drafted(Shape { left: 3, right: 3 }, points_of("0,1,-1,2,inf"), costs, 64)
  expect searched(draft, draft.machine(1), 50_000).map(counts) is some((_, 2, 1))
}

test "any points, costs and budget give a verified recipe that's no dearer than the plain one" (
  seed: u32,
  costs: Costs,
  sizes: (Bool, Bool),
  budget: u8,
  spare: u8,
) {
  shape = Shape { left: 2 + 2 * Int(sizes.0), right: 2 + Int(sizes.1) }
  var rng = random.new(seed)
  points = rng.sample(usual_points(24, 20, 64), shape.coefficient_count())
  temporaries = 1 + Int(spare) % max_search_temporaries
  draft = drafted(shape, points, costs, 64)
  machine = draft.machine(temporaries)
  design = searched(draft, machine, 10 * Int(budget))?.find.design() else panic("no recipe")
  plain = searched(draft, machine, 0)?.find.design() else panic("no plain recipe")
  expect design.cost <= plain.cost
  expect design.temporaries() <= temporaries
}

fn expect_plain_answer(points: [Point], costs: Costs, temporaries: Size, budget: Size) {
  start = Tableau.of(points) else return
  machine = wide_machine(costs, points.size, temporaries)
  expect search(start, points, machine, budget) == plain_search(start, points, machine, budget)
}

test "it gives the plain search's answer for any points, costs and budget" (
  seed: u32,
  costs: Costs,
  has_small_costs: Bool,
) {
  var rng = random.new(seed)
  points = rng.sample(usual_points(rng.between(8, 40), 6, 64), rng.between(3, 6))
  small = Costs { ..costs, add: rng.below(4), shift: rng.below(4), divide: rng.below(10) }
  temporaries = rng.below(max_search_temporaries + 1)
  budget = rng.below(1 << rng.below(13))
  expect_plain_answer(points, if has_small_costs { small } else { costs }, temporaries, budget)
}

test "it gives the plain search's answer when many untanglings cost the same" (seed: u32) {
  var rng = random.new(seed)
  points = rng.sample(usual_points(12, 6, 64), rng.between(4, 6))
  costs = Costs { ..typical_costs, add: rng.below(2), shift: rng.below(2), divide: rng.below(2) }
  expect_plain_answer(points, costs, rng.between(1, max_search_temporaries), rng.below(2000))
}

test "it gives the plain search's answer with a wide beam" {
  expect_plain_answer(usual_points(5, 4, 64), typical_costs, each(0, 1, 4), 60_000)
}

test "it gives the plain search's answer with many points" {
  count = each(9, 17)
  expect_plain_answer(usual_points(count, count - 1, 64), typical_costs, each(0, 2), 40_000)
}

test "it gives the plain search's answer with the most points whose weights fit" {
  small = "0,inf,1,-1,2,-2,1/2,-1/2,3,-3,1/3,-1/3,3/2,-3/2,2/3,-2/3"
  points = points_of("{small},4,-4,1/4,-1/4,4/3,-4/3,3/4,-3/4")
  expect points.size == catalog.max_points and Tableau.of(points) is not none
  expect Tableau.of(points + points_of("5")) is none
  expect_plain_answer(points, typical_costs, 1, 40_000)
}

test "it gives the plain search's answer when values run out of room" {
  points = points_of(each("100003/7,-11/100019,50021/70001", "1/8191,4096,-3001/5,7/2048,inf"))
  expect_plain_answer(points, typical_costs, each(0, 1, 3), 5000)
}

test "a move may leave a row that has no room for any scale" {
  expect_plain_answer(
    points_of("-88/789,-125/947,178/499,-360,112/853"),
    typical_costs,
    1,
    each(150, 3000),
  )
}

test "it gives the plain search's answer for points that are nearly too large" (seed: u32) {
  var rng = random.new(seed), points = Set<Point>()
  count = rng.between(3, 6)
  height = 1 << (rng.between(30, 54) / (count - 1))
  while points.size < count {
    _ = points.add(
      points_of(
        "{rng.between(-height, height)}/{rng.between(1, 1 << rng.below(height.bit_width()))}"
      )[0]
    )
  }

  expect_plain_answer(points.keys(), typical_costs, rng.below(3), rng.below(3000))
}

test "it gives the plain search's answer with narrow words" (seed: u32) {
  var rng = random.new(seed)
  shape = Shape { left: rng.between(2, 3), right: rng.between(2, 4) }
  points = rng.sample(usual_points(rng.between(8, 20), 20, 64), shape.coefficient_count())
  draft = drafted(shape, points, typical_costs, rng.between(8, 16))
  (machine, budget) = (draft.machine(rng.below(3)), rng.below(3000))
  expect search(draft.start, points, machine, budget)
    == plain_search(draft.start, points, machine, budget)
}

test "it gives the plain search's answer where most states are dead ends or too wide" {
  (shape, points) = (Shape { left: 6, right: 6 }, usual_points(11, 10, 18))
  draft = drafted(shape, points, typical_costs, each(20, 60))
  machine = draft.machine(each(0, 1))
  expect search(draft.start, points, machine, 30_000)
    == plain_search(draft.start, points, machine, 30_000)
}

// Any untangling may be the one that fits, so this lets a drawn share of them through.
test "it hands in the cheapest untangling that fits, of all that it finishes" (seed: u32) {
  var rng = random.new(seed), searcher = Searcher(typical_costs, :ample)
  points = rng.sample(usual_points(rng.between(8, 20), 6, 64), rng.between(3, 5))
  start = Tableau.of(points) else panic("too wide")
  machine = wide_machine(typical_costs, points.size, rng.below(3))
  (budget, odds) = (rng.below(3000), rng.between(2, 12))
  expect searcher.search(start, points, machine, budget, moves => is_drawn(moves, seed, odds))
    == plain_search(start, points, machine, budget, moves => is_drawn(moves, seed, odds))
}

// It's true of about one list of moves in `odds`.
fn is_drawn(moves: [Move], seed: u32, odds: Int) -> Bool {
  var hash = u64(seed)
  for byte in "{moves}".bytes { hash = mix(hash, byte) }
  hash % u64(odds) == 0
}

test "keeping to the headroom finds a recipe where the usual ones are too wide" {
  draft = drafted(Shape { left: 8, right: 8 }, usual_points(15, 14, 28), typical_costs, 34)
  expect searched(draft, Machine { ..draft.machine(1), headroom: :ample }, 100_000) is none
  expect searched(draft, draft.machine(1), 100_000)?.find.design().word_bits == 34
}

test "what a searcher remembers doesn't change its answers" (seed: u32) {
  var rng = random.new(seed), searcher = Searcher(typical_costs, :ample)
  count = rng.between(3, 5)
  for _ in 0..3 {
    points = rng.sample(usual_points(count + 1, 6, 64), count)
    start = Tableau.of(points) else panic("too wide")
    machine = wide_machine(typical_costs, count, rng.below(3))
    budget = rng.below(2000)
    expect searcher.search(start, points, machine, budget) == search(start, points, machine, budget)
  }
}

test "an earlier search doesn't change which states a later one takes for dead ends" {
  costs = Costs { ..typical_costs, add: 0, shift: 4, divide: 0 }
  var searcher = Searcher(costs, :ample)
  for (text, temporaries) in [("-1/2,1,2,inf,-1,1/2", 0), ("-1/2,2,1,inf,-2,0", 1)] {
    points = points_of(text)
    start = Tableau.of(points) else panic("too wide")
    machine = wide_machine(costs, points.size, temporaries)
    expect searcher.search(start, points, machine, 300_000)
      == search(start, points, machine, 300_000)
  }
}
