import random

test "batches come out as a stable sort of them all would, with each key once" (seed: u32) {
  var rng = random.new(seed), ranking = Ranking()
  for _ in 0..2 {
    var all = List<Candidate>(), ranked = List<Candidate>()
    (key_count, spread) = (1 << rng.below(11), 1 << rng.below(8))
    for batch in -2..1 {
      for _ in 0..rng.below(1 << rng.below(10)) {
        candidate = Candidate {
          score: F64(batch) + F64(rng.below(spread)) / F64(spread) + F64(rng.below(4)) * 1e-15,
          key: u64(rng.below(key_count)) *% 0x9e37_79b9_7f4a_7c15,
          origin: Origin { ..nobody.origin, offer: u32(all.size) },
        }

        all.push(candidate)
        ranking.add([candidate])
      }

      for place in 0..ranking.rank() { ranked.push(ranking.at(place)) }
    }

    var seen = Set<u64>()
    all.sort_by(candidate => candidate.score)
    all.retain(candidate => seen.add(candidate.key))
    expect ranked == all
    ranking.clear()
  }
}
