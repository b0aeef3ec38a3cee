// Takes a search through its levels. A level's candidates are only scored and ranked in batches, as
// they're wanted. The sizes of the batches are guesses, which affect nothing but the time.
part filing

import ./catalog { Catalog, RowId, State, max_points }
import ./elimination { finished_cost }
import ./layer { Layer, Node }
import ./machine { Machine }
import ./offers { Offers, Setting, buffer_key }
import ./outlook { Rough }
import ./pair { Pair, Summary, best_change, has_far, move_count, no_pair }
import ./ranking { Candidate, Origin, Ranking }
import ./reductions { Span }
import ./scoring { Band, Scorer }
import ./stock { buffer_in }
import ./supports { Supports, Verdicts, rows_within }
import ./table { Slot, Table, home, key_of }
import ./tableau { Move }
import ./tickets { Ticket, Tickets, site_of }

type Level {
  far_tickets: Tickets = Tickets(),  // from states that are more than one level up
  first_origin: Size = 0,
  lowest_reached: Size = 0,  // by its states' moves
}

// The best state of a level.
pub data Waypoint { level: Size, state: State }

// A state of the last level, and what it costs once its scales are removed.
pub data Finish { number: Size, cost: Int }

pub data Course { waypoints: List<Waypoint>, finishes: List<Finish>, moves_left: Size }

pub type Beam {
  offers: Offers = Offers(),
  pairs: Table<Pair> = Table(no_pair),
  block: Block = Block {},
  verdicts: Verdicts = Verdicts(),
  scorer: Scorer = Scorer(),
  ranking: Ranking = Ranking(),
  levels: List<Level> = [],
  layers: List<Layer> = [],    // for each level
  origins: List<Origin> = [],  // of every state that's been kept, level by level
  moves_left: Size = 0,

  near_tickets: Tickets = Tickets(),  // for this level, from the one above
  next_tickets: Tickets = Tickets(),  // for the next level, from this one

  spare_layers: List<Layer> = [],
  spare_tickets: List<Tickets> = [],

  // What the last batch and the last level were like.
  tickets_per_state: F64 = 4.0,
  moves_per_state: Size = 1,
}

pub fn Beam.new() -> Beam { Beam {} }

pub fn Beam.reduction_count(self) -> Size { @offers.reductions.all.size }

// The moves that lead to one of the states that the last run kept.
pub fn Beam.moves_to(self, level: Size, number: Size) -> List<Move> {
  var moves = List<Move>(), at = level, index = number
  while at < @levels.size - 1 {
    origin = @origins[@levels[at].first_origin + index]
    offer = @offers.details[origin.offer]
    effect = @offers.effects[offer.known]
    moves.push(Move {
      target: origin.target,
      source: origin.source,
      column: effect.column,
      tactic: effect.tactic,
    })

    (at, index) = (at + offer.drop, origin.parent)
  }

  moves.reverse()
  moves
}

// No rough score comes near this, or its negative.
const open_end: Rough = 1 << 30

// A score above `low` that about `wanted` of a level's tickets are below, or a few more, and how
// many are.
fn Beam.band_end(self, level: Size, low: Rough, wanted: Size) -> (Rough, Size) {
  far = @levels[level].far_tickets
  total = far.size + @near_tickets.size
  if wanted >= total { return (open_end, total) }

  (far_range, near_range) = (far.lowest_and_highest(), @near_tickets.lowest_and_highest())
  var below = max(low, min(far_range.0, near_range.0)), above = max(far_range.1, near_range.1) + 1
  var count = total
  while above - below > 4 and count > wanted + wanted / 8 {
    middle = below + (above - below) / 2
    found = far.count_below(middle) + @near_tickets.count_below(middle)
    if found < wanted { below = middle } else { (above, count) = (middle, found) }
  }

  (above, count)
}

// How far a level's ranking has got.
data Progress { end: Rough = -open_end, tickets: Size = 0, states: Size = 0 }

// Ranks the next batch of a level's candidates, in the hope of `wanted` new states. It returns how
// many there were.
fn Beam.rank_batch(
  edit self,
  level: Size,
  wanted: Size,
  edit progress: Progress,
  setting: Setting,
  catalog: Catalog,
) -> Size {
  more = (F64(wanted) * @tickets_per_state * 1.1).to_int() else panic("not a count")
  (end, tickets) =
    @band_end(level, progress.end, progress.tickets + max(more, progress.tickets / 8) + 2)
  band = Band { low: progress.end, high: end }
  @scorer.score_band(
    @levels[level].far_tickets,
    band,
    @layers[level..],
    edit @offers,
    edit @ranking,
    setting,
    catalog,
  )
  @scorer.score_band(
    @near_tickets,
    band,
    @layers[level..],
    edit @offers,
    edit @ranking,
    setting,
    catalog,
  )

  count = @ranking.rank()
  progress = Progress { end, tickets, states: progress.states + count }
  @tickets_per_state = F64(tickets + 1) / F64(progress.states + 1)
  count
}

// Makes a candidate's state.
inline fn Beam.make(
  edit self,
  origin: Origin,
  level: Size,
  edit state: State,
  setting: Setting,
  edit catalog: Catalog,
) {
  parents = @layers[level + @offers.details[origin.offer].drop]
  parents.load(origin.parent, edit state, setting.machine)
  @offers.apply(
    origin.offer,
    edit state,
    origin.target,
    origin.source,
    setting.machine,
    edit catalog,
  )
}

fn Beam.start_level(edit self, level: Size) {
  swap(edit @near_tickets, edit @next_tickets)
  @next_tickets.resize(0)
  @ranking.clear()
  edit this = @levels[level]
  @layers[level] = @spare_layers.pop() else Layer()
  this.first_origin = @origins.size
  this.lowest_reached = level - 1
}

fn Beam.free_layer(edit self, level: Size) {
  @layers[level].clear()
  @spare_layers.push(replace(edit @layers[level], Layer()))
}

// Reuses the memory of this level's tickets, and of the states that have no tickets left.
fn Beam.end_level(edit self, level: Size) {
  if not @levels[level].far_tickets.groups.is_empty() {
    @levels[level].far_tickets.resize(0)
    @spare_tickets.push(replace(edit @levels[level].far_tickets, Tickets()))
  }

  for above in level + 1..min(level + max_points, @levels.size) {
    if @levels[above].lowest_reached == level { @free_layer(above) }
  }
}

// Asks for what it will take to make some of the batch's states, one step of the way at a time.
inline fn Beam.prefetch_states(self, first: Size, end: Size, level: Size, machine: Machine) {
  for place in first..end { @ranking.prefetch(place) }
  for place in first..end {
    origin = @ranking.at(place).origin
    @offers.details.prefetch(origin.offer)
    @layers[level + 1].prefetch(origin.parent, machine)
  }

  for place in first..end {
    @offers.effects.prefetch(@offers.details[@ranking.at(place).origin.offer].known)
  }
}

// Makes some of the batch's states, and keeps those that fit and can be finished.
simd fn Beam.keep_states(
  edit self,
  first: Size,
  end: Size,
  level: Size,
  setting: Setting,
  edit catalog: Catalog,
) {
  machine = setting.machine
  @prefetch_states(first, end, level, machine)

  var state = State { held: [0; max_points] }, supports = [u32(0); max_points]
  for place in first..end {
    candidate = @ranking.at(place)
    @make(candidate.origin, level, edit state, setting, edit catalog)
    if catalog.holdings[state.held[candidate.origin.target]].outgrows_word { continue }

    for buffer in 0..machine.product_count {
      supports[buffer] = catalog.holdings[state.held[buffer]].support
    }

    if not @verdicts.can_finish(supports, machine.product_count) { continue }
    @origins.push(candidate.origin)
    @layers[level].add(state, Node { score: candidate.score, key: candidate.key }, machine)
    if @moves_left > 0 {
      @start_tickets(
        state,
        supports,
        level,
        setting.outlook.rough(candidate.score),
        machine,
        edit catalog,
      )
    }
  }
}

const max_block_states = 64

// With narrow words, a level's best states are often all too wide or dead ends, which would end the
// search. So each place in the beam has this many tries to find a state that can be kept.
const narrow_tries = 64

// Expands a level's best states. A state with more entries has more moves, so the shares shrink
// from level to level, which keeps the beam about equally wide. It expands at least one if it can.
fn Beam.expand_level(edit self, level: Size, width: Size, setting: Setting, edit catalog: Catalog) {
  moves_before = @moves_left
  reserved = @moves_left - @moves_left / (level - setting.machine.product_count + 1) * 2
  most_taken = width * if setting.machine.headroom.is_ample() { 1 } else { narrow_tries }
  var progress = Progress {}, taken = 0, room = width
  while room > 0 and progress.end != open_end {
    wanted = min(room, @affordable_states(reserved) + 1)
    batch_size = @rank_batch(level, wanted, edit progress, setting, catalog)
    var place = 0
    while place < batch_size and room > 0 {
      block_size = (@affordable_states(reserved) / 2).clamp(1, max_block_states)
      size = min(block_size, min(batch_size - place, room))
      @keep_states(place, place + size, level, setting, edit catalog)
      (place, taken) = (place + size, taken + size)
      room = min(width - @layers[level].nodes.size, most_taken - taken)
      if @layers[level].nodes.is_empty() { continue }

      if @block.size > 0 { @file_block(level, reserved, setting, catalog) }
      @moves_per_state = max((moves_before - @moves_left) / taken, 1)
      if @moves_left <= reserved { return }
    }
  }
}

fn Beam.affordable_states(self, reserved: Size) -> Size {
  (@moves_left - reserved) / @moves_per_state
}

// The last level's best states, cheapest first.
fn Beam.finishes(edit self, width: Size, setting: Setting, edit catalog: Catalog) -> List<Finish> {
  level = setting.machine.product_count
  var finishes = List<Finish>(), progress = Progress {}
  var state = State { held: [0; max_points] }
  while finishes.size < width and progress.end != open_end {
    wanted = width - finishes.size
    batch_size = @rank_batch(level, wanted, edit progress, setting, catalog)
    for place in 0..min(batch_size, wanted) {
      origin = @ranking.at(place).origin
      @make(origin, level, edit state, setting, edit catalog)
      @origins.push(origin)
      cost = finished_cost(state, setting.machine, catalog)
      finishes.push(Finish { number: finishes.size, cost })
    }
  }

  finishes.sort_by_int(finish => finish.cost)
  finishes
}

simd fn Beam.expand_start(
  edit self,
  start: State,
  level: Size,
  setting: Setting,
  edit catalog: Catalog,
) {
  var key: u64 = 0, supports = [u32(0); max_points]
  for buffer in 0..setting.machine.product_count {
    holding = catalog.holdings[start.held[buffer]]
    key = key +% buffer_key(catalog.rows[holding.row].hash(), holding.scale)
    supports[buffer] = holding.support
  }

  @layers[level].add(start, Node { score: 0.0, key }, setting.machine)
  @start_tickets(start, supports, level, 0, setting.machine, edit catalog)
  @file_block(level, 0, setting, catalog)
}

// Searches from a state with `top` entries, and keeps at most `width` states at each level.
pub fn Beam.run(
  edit self,
  start: State,
  top: Size,
  width: Size,
  budget: Size,
  setting: Setting,
  edit catalog: Catalog,
) -> Course {
  @offers.start_search()
  @pairs.clear()
  @origins.clear()
  @levels = List.filled_by(top + 1, _ => Level {})
  @layers.grow_to(top + 1, Layer())
  @moves_left = budget

  @start_level(top)
  @expand_start(start, top, setting, edit catalog)
  @end_level(top)
  @moves_per_state = max(budget - @moves_left, 1)

  goal = setting.machine.product_count
  var waypoints: List<Waypoint> = [Waypoint { level: top, state: start }]
  for level in reverse goal + 1..top {
    @start_level(level)
    @expand_level(level, width, setting, edit catalog)
    if not @layers[level].nodes.is_empty() {
      var state = start
      @layers[level].load(0, edit state, setting.machine)
      waypoints.push(Waypoint { level, state })
    }

    @end_level(level)
  }

  @start_level(goal)
  finishes = @finishes(width, setting, edit catalog)
  @end_level(goal)
  @free_layer(goal)
  Course { waypoints, finishes, moves_left: @moves_left }
}
