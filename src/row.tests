// Divides the entries by their common factor, with the first one's sign, and returns it.
fn plain_normalize(edit entries: List<Int>) -> Int {
  var common = 0
  for entry in entries { common = common.gcd(entry) }
  factor = common * (entries.first_where(entry => entry != 0) else 0).sign()
  for edit entry in entries { entry /= factor }
  factor
}

// Entries with small odd factors and many twos often have something in common.
data Entry { factors: [i8; 2], twos: u8 }

fn entries_of(entries: [Entry]) -> List<Int> {
  entries.map(
    entry => (Int(entry.factors[0]) * (Int(entry.factors[1]) % 16)) << (Int(entry.twos) % 32)
  )
}

test "reducing agrees with doing it by gcd and division" (
  target: [Entry; 4],
  source: [Entry; 4],
  scale: u8,
) {
  var one = entries_of(target), other = entries_of(source)
  if one[0] == 0 or other[0] == 0 { return }

  // The two rows then differ by a multiple of `scale`.
  for at, entry in other { one[at] = one[at] * scale + entry }
  if one[0] == 0 { return }
  (row, pivot) = (Row.of(one) else return, Row.of(other) else return)
  _ = plain_normalize(edit one)
  _ = plain_normalize(edit other)
  expect row.entries == one and pivot.entries == other
  if one == other { return }

  common = one[0].gcd(other[0])
  (of_target, of_source) = (other[0] / common, one[0] / common)
  var reduced = Row.empty()
  cancellation = reduced.set_to_reduced(row, pivot, 0) else {
    expect not row.has_room_for(bits_in(of_target)) or not pivot.has_room_for(bits_in(of_source))
    return
  }

  var plain = List.filled_by(4, at => one[at] * of_target - other[at] * of_source)
  expect cancellation == Cancellation { of_target, of_source, scale: plain_normalize(edit plain) }
  expect reduced.entries == plain and reduced.bits == bits_in(plain.sum(entry => entry.abs()))
  for at, entry in plain { expect ((reduced.support >> at) & 1) == u64(entry != 0) }
}
