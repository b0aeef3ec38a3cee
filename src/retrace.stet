// Writes an untangling again, for a machine with fused steps. It keeps the cancellations that were
// found, in their order, and only chooses a tactic for each. A tactic changes the scales that later
// ones start from, so it follows a few choices side by side.
import ./catalog { max_points }
import ./costs { Costs }
import ./machine { Machine }
import ./plan { Plan, Scaled, Stash, Supply, Tactic }
import ./row { Cancellation, Row, bits_in, mix, odd_part }
import ./search { Untangling }
import ./tableau { Move, Tableau, unscaling_cost }

// Lower is better. The cost includes removing the scales, and smaller scales leave more room.
data Score { cost: Int = 0, bits: Int = 0 }

// One choice of tactics so far. Its key is a hash of its scales. It's safe if it has divided just
// where the found untangling did, and has left no buffer negative. Then it can always be finished
// with the temporaries that the search had, unless narrow words leave it no room.
data Way {
  scales: [Int; max_points] = [1; max_points],
  stash: Stash = Stash {},
  score: Score = Score {},
  key: u64 = 0,
  is_safe: Bool = true,
}

// A way, by its place among those that were kept, and a tactic for its next cancellation.
data Choice { parent: Size, tactic: Tactic, score: Score, key: u64, is_safe: Bool }

// A buffer that's negative has to be turned around by a later move, which may cost more.
fn outlook_of(scale: Int, costs: Costs) -> Int {
  unscaling_cost(scale, costs) + Int(scale < 0) * (costs.add + costs.shift)
}

fn Choice.rescale(edit self, before: Int, after: Scaled, costs: Costs) {
  @score.cost += outlook_of(after.scale, costs) - outlook_of(before, costs)
  @score.bits += bits_in(after.scale) - bits_in(before)
  @key = @key +% mix(mix(0, after.buffer), after.scale) -% mix(mix(0, after.buffer), before)
}

// One of the cancellations, with the rows that it starts from, and the largest scale that it may
// leave.
type Task {
  move: Move,
  target: read Row,
  source: read Row,
  cancellation: Cancellation,
  largest_scale: Int,
}

fn Way.plan(self, task: Task, tactic: Tactic, edit plan: Plan) -> Bool {
  (target, source) = (task.move.target, task.move.source)
  plan.start(
    Scaled { buffer: target, scale: @scales[target] },
    Scaled { buffer: source, scale: @scales[source] },
    @stash,
  )
  plan.cancel(task.target, task.source, task.cancellation, tactic)
}

// Passes on each tactic that applies, with its plan.
fn Way.each_plan(self, task: Task, edit plan: Plan, visit: fn(Tactic, Plan)) {
  for target_choice in 0..=Int(odd_part(@scales[task.move.target]) > 1) {
    for source_choice in 0..=Int(odd_part(@scales[task.move.source]) > 1) {
      for shifts_target in [false, true] {
        for supply in Supply.all {
          tactic = Tactic {
            divides_target: target_choice == 1,
            divides_source: source_choice == 1,
            shifts_target,
            supply,
          }

          if @plan(task, tactic, edit plan) { visit(tactic, plan) }
        }
      }
    }
  }
}

// Every way to go on, best first. A tie goes to the plainer tactic.
fn all_choices(ways: [Way], task: Task, is_final: Bool, edit plan: Plan) -> List<Choice> {
  var choices = List<Choice>()
  for parent, way in ways {
    way.each_plan(task, edit plan, (tactic, planned) => {
      if is_final and planned.target.scale < 0 { return }
      if planned.target.scale.abs() > task.largest_scale { return }

      is_safe = way.is_safe
        and planned.target.scale > 0
        and tactic.divides_target == task.move.tactic.divides_target
        and tactic.divides_source == task.move.tactic.divides_source
      var choice = Choice { parent, tactic, score: way.score, key: way.key, is_safe }
      choice.score.cost += planned.cost
      choice.rescale(way.scales[task.move.target], planned.target, planned.machine.costs)
      choice.rescale(way.scales[task.move.source], planned.source, planned.machine.costs)
      choices.push(choice)
    })
  }

  choices.sort_by(choice => (choice.score.cost, choice.score.bits))
  choices
}

// Keeps the first `width` choices that each lead to other scales, and the first safe one.
fn thin_out(edit choices: List<Choice>, width: Size) {
  var seen = Set<u64>()
  safe = copy choices.first_where(choice => choice.is_safe)
  choices.retain(choice => seen.size < width and seen.add(choice.key))
  if safe is some(choice) { _ = choices.push_unique(choice) }
}

fn Way.after(self, choice: Choice, task: Task, edit plan: Plan) -> Way {
  if not @plan(task, choice.tactic, edit plan) { panic("a chosen tactic doesn't apply") }

  var way = Way {
    scales: @scales,
    stash: plan.stash,
    score: choice.score,
    key: choice.key,
    is_safe: choice.is_safe,
  }

  way.scales[plan.target.buffer] = plan.target.scale
  way.scales[plan.source.buffer] = plan.source.scale
  way
}

// The moves with the tactics that lead to one of the last choices in `history`.
fn with_tactics(moves: [Move], history: [List<Choice>], last_place: Size) -> List<Move> {
  var retraced = copy moves, place = last_place
  for at, choices in reverse history {
    retraced[at].tactic = choices[place].tactic
    place = choices[place].parent
  }

  retraced
}

// Every untangling that it finishes by following `width` ways, cheapest first. Each has the same
// cancellations as `moves`. There may only be none if the machine has fewer temporaries than the
// moves were found with, or has narrow words.
pub fn retrace(start: Tableau, moves: [Move], machine: Machine, width: Size) -> List<Untangling> {
  require machine.has_fused_steps()

  var rows = start.rows.map(row => copy row.value), reduced = Row.empty(), plan = Plan(machine)
  var ways: List<Way> = [Way {}], history = List<List<Choice>>()
  for at, move in moves {
    cancellation = reduced.set_to_reduced(rows[move.target], rows[move.source], move.column)
      else panic("a move that was found is too wide")
    task = Task {
      move,
      target: rows[move.target],
      source: rows[move.source],
      cancellation,
      largest_scale: machine.headroom.largest_scale(reduced),
    }

    // A row with one entry is never a target again, so it has to have its coefficient's sign.
    var choices = all_choices(ways, task, reduced.support.count_ones() == 1, edit plan)
    if choices.is_empty() { return [] }
    if at < moves.size - 1 { thin_out(edit choices, width) }

    ways = choices.map(choice => ways[choice.parent].after(choice, task, edit plan))
    history.push(choices)
    swap(edit rows[move.target], edit reduced)
  }

  List.filled_by(ways.size, place => Untangling {
    moves: with_tactics(moves, history, place),
    cost: ways[place].score.cost,
  })
}
