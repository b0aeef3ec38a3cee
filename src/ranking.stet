// Puts the candidates for a level in order, with only the best way to reach each state.

// A move, and the state that it's made in. That state's number counts within its own level.
pub data Origin { offer: u32, parent: u16, target: u8, source: u8 }

// Its score is its cost so far plus its outlook, and its key is a hash of its rows and scales.
pub data Candidate { score: F64, key: u64, origin: Origin }

type Place { score: F64, number: u32 }

// Candidates come in batches. Each batch's scores have to be above all of the earlier ones.
pub type Ranking {
  // The first stands for a free slot, and loses to any other.
  candidates: List<Candidate> = [nobody],
  ranked: Size = 1,
  slots: List<u32> = [],  // the number of the best candidate for each key
  is_beaten: List<Bool> = [],
  places: List<Place> = [],
  spare: List<Place> = [],
}

const nobody = Candidate {
  score: F64.infinity(),
  key: 0,
  origin: Origin { offer: 0, parent: 0, target: 0, source: 0 },
}

pub fn Ranking.new() -> Ranking { Ranking {} }

pub fn Ranking.clear(edit self) {
  @candidates.truncate(1)
  @ranked = 1
  @slots.clear()
}

pub inline fn Ranking.add(edit self, candidate: Candidate) { @candidates.push(candidate) }

// The candidate at a place in the last batch.
pub inline fn Ranking.at(self, place: Size) -> Candidate { @candidates[@places[place].number] }

pub inline fn Ranking.prefetch(self, place: Size) { @candidates.prefetch(@places[place].number) }

// Ranks the batch that was added since the last call, and returns how many new states it has. Of
// two candidates with the same score, the earlier one wins.
pub simd fn Ranking.rank(edit self) -> Size {
  (first, end) = (@ranked, @candidates.size)
  var unseen = first
  if @slots.size * 3 < end * 4 {
    @slots.clear()
    @slots.grow_to(2 << end.bit_width(), 0)
    unseen = 1
  }

  @is_beaten.clear()
  @is_beaten.grow_to(end, false)
  mark_beaten(@candidates, unseen, edit @slots, edit @is_beaten)

  var count = 0
  for number in first..end { count += Int(not @is_beaten[number]) }
  @places.grow_to(count + 1, Place { score: 0.0, number: 0 })
  @spare.grow_to(count, Place { score: 0.0, number: 0 })

  var at = 0
  for number in first..end {
    @places[at] = Place { score: @candidates[number].score, number: u32(number) }
    at += Int(not @is_beaten[number])
  }

  sort(edit @places[..count], edit @spare[..count])
  @ranked = end
  count
}

inline fn mark_beaten(
  candidates: [Candidate],
  first: Size,
  edit slots: [u32],
  edit is_beaten: [Bool],
) {
  for number in first..candidates.size {
    candidate = candidates[number]
    var at = Int(candidate.key >> 32) & (slots.size - 1)
    while (slots[at] != 0) & (candidates[slots[at]].key != candidate.key) {
      at = (at + 1) & (slots.size - 1)
    }

    rival = slots[at]
    swap = (rival ^ u32(number)) * u32(candidate.score < candidates[rival].score)
    slots[at] = rival ^ swap
    is_beaten[u32(number) ^ swap] = true
  }
}

const max_buckets = 256

// A stable sort. Scores come in tight clusters that differ only in how they were rounded, so it
// spreads them over buckets between the lowest and the highest, and then does so in each bucket.
simd fn sort(edit places: [Place], edit spare: [Place]) {
  require spare.size == places.size

  if places.size <= 12 {
    insertion_sort(edit places)
    return
  }

  var lowest = places[0].score, highest = lowest
  for place in places {
    lowest = if place.score < lowest { place.score } else { lowest }
    highest = if place.score > highest { place.score } else { highest }
  }

  if lowest == highest { return }

  last = min(places.size / 2, max_buckets - 1)
  factor = F64(last) / (highest - lowest)
  var starts = [u32(0); max_buckets]
  for at, place in places {
    spare[at] = place
    starts[((place.score - lowest) * factor).to_int_clamped(0, max_buckets - 1)] += 1
  }

  for bucket in 1..=last { starts[bucket] += starts[bucket - 1] }
  for place in reverse spare {
    edit start = starts[((place.score - lowest) * factor).to_int_clamped(0, max_buckets - 1)]
    start -= 1
    places[start] = place
  }

  for bucket in 0..=last {
    (start, end) =
      (Int(starts[bucket]), if bucket == last { places.size } else { Int(starts[bucket + 1]) })
    if end - start > 1 { sort(edit places[start..end], edit spare[start..end]) }
  }
}

inline fn insertion_sort(edit places: [Place]) {
  for next in 1..places.size {
    place = places[next]
    var at = next
    while at > 0 and places[at - 1].score > place.score {
      places[at] = places[at - 1]
      at -= 1
    }

    places[at] = place
  }
}
