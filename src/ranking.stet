// Puts the candidates for a level in order, with only the best way to reach each state.

// A move, and the state that it's made in. That state's number counts within its own level.
pub data Origin { offer: u32, parent: u16, target: u8, source: u8 }

// Its score is its cost so far plus its outlook, and its key is a hash of its rows and scales.
pub data Candidate { score: F64, key: u64, origin: Origin }

type Place { score: F64, number: u32 }

// Candidates come in batches. Each batch's scores have to be above all of the earlier ones.
pub type Ranking {
  // The first stands for a free slot, and loses to any other. One that has been beaten gets the
  // same infinite score.
  candidates: List<Candidate> = [nobody],
  size: Size = 1,
  ranked: Size = 1,
  slots: List<u32> = [],  // the number of the best candidate for each key
  places: List<Place> = [],
  spare: List<Place> = [],
}

pub const nobody = Candidate {
  score: F64.infinity(),
  key: 0,
  origin: Origin { offer: 0, parent: 0, target: 0, source: 0 },
}

pub fn Ranking.new() -> Ranking { Ranking {} }

// Empties it, and keeps about as many slots as it was using.
pub fn Ranking.clear(edit self) {
  if @size * 4 * slots_per_candidate < @slots.size { @slots.truncate(@slots.size / 4) }
  @slots.fill(0)
  (@size, @ranked) = (1, 1)
}

const slots_per_candidate = 2

inline fn home(key: u64, slots: [u32]) -> Int { Int(key >> 32) & (slots.size - 1) }

// The slot that has the best candidate with this key, or else the free one for it.
inline fn slot_for(key: u64, slots: [u32], candidates: [Candidate]) -> Int {
  var at = home(key, slots)
  while (slots[at] != 0) & (candidates[slots[at]].key != key) { at = (at + 1) & (slots.size - 1) }
  at
}

fn Ranking.add_slots(edit self, candidate_count: Size) {
  @slots.clear()
  @slots.grow_to(1 << (candidate_count * slots_per_candidate).bit_width(), 0)
  for number in 1..@size {
    @slots[slot_for(@candidates[number].key, @slots, @candidates)] = u32(number)
  }
}

// Keeps each candidate that's the best so far for its key. Of two with the same score, the earlier
// one wins.
pub simd fn Ranking.add(edit self, arrivals: [Candidate]) {
  most = @size + arrivals.size
  @candidates.grow_to(most, nobody)
  if @slots.size < most * slots_per_candidate { @add_slots(most) }

  edit slots = @slots[..]
  edit candidates = @candidates[..]
  if @size > cached_candidates {
    for candidate in arrivals { slots.prefetch(home(candidate.key, slots)) }
    for candidate in arrivals { candidates.prefetch(slots[home(candidate.key, slots)]) }
  }

  var size = @size
  for candidate in arrivals {
    at = slot_for(candidate.key, slots, candidates)
    rival = slots[at]
    wins = u32(candidate.score < candidates[rival].score)
    candidates[size] = candidate
    candidates[rival * wins].score = F64.infinity()
    slots[at] = rival +% (u32(size) -% rival) *% wins
    size += wins
  }

  @size = size
}

// This many stay in the processor's cache by themselves.
const cached_candidates = 2000

// The candidate at a place in the last batch.
pub inline fn Ranking.at(self, place: Size) -> Candidate { @candidates[@places[place].number] }

pub inline fn Ranking.prefetch(self, place: Size) { @candidates.prefetch(@places[place].number) }

// Ranks the batch that was added since the last call, and returns how many new states it has.
pub simd fn Ranking.rank(edit self) -> Size {
  @places.grow_to(@size - @ranked, Place { score: 0.0, number: 0 })
  var count = 0
  for number in @ranked..@size {
    @places[count] = Place { score: @candidates[number].score, number: u32(number) }
    count += Int(@candidates[number].score < F64.infinity())
  }

  @spare.grow_to(count, Place { score: 0.0, number: 0 })
  sort(edit @places[..count], edit @spare[..count])
  @ranked = @size
  count
}

const max_buckets = 256

// A stable sort. Scores come in tight clusters that differ only in how they were rounded, so it
// spreads them over buckets between the lowest and the highest, and then does so in each bucket.
simd fn sort(edit places: [Place], edit spare: [Place]) {
  require spare.size == places.size

  if places.size <= 12 {
    insertion_sort(edit places)
    return
  }

  var lowest = places[0].score, highest = lowest
  for place in places {
    lowest = if place.score < lowest { place.score } else { lowest }
    highest = if place.score > highest { place.score } else { highest }
  }

  if lowest == highest { return }

  last = min(places.size / 2, max_buckets - 1)
  factor = F64(last) / (highest - lowest)
  var starts = [u32(0); max_buckets]
  for at, place in places {
    spare[at] = place
    starts[((place.score - lowest) * factor).to_int_clamped(0, max_buckets - 1)] += 1
  }

  for bucket in 1..=last { starts[bucket] += starts[bucket - 1] }
  for place in reverse spare {
    edit start = starts[((place.score - lowest) * factor).to_int_clamped(0, max_buckets - 1)]
    start -= 1
    places[start] = place
  }

  for bucket in 0..=last {
    (start, end) =
      (Int(starts[bucket]), if bucket == last { places.size } else { Int(starts[bucket + 1]) })
    if end - start > 1 { sort(edit places[start..end], edit spare[start..end]) }
  }
}

inline fn insertion_sort(edit places: [Place]) {
  for next in 1..places.size {
    place = places[next]
    var at = next
    while at > 0 and places[at - 1].score > place.score {
      places[at] = places[at - 1]
      at -= 1
    }

    places[at] = place
  }
}
