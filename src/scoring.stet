// Scores the moves that tickets stand for, as far as they fall in a band of scores, and hands them
// to the ranking. It takes a block of tickets through each stage together.
import ./catalog { Catalog, State, max_points }
import ./layer { Layer }
import ./offers { Offers, Setting, change_lanes }
import ./outlook { Rough, rough_error }
import ./ranking { Candidate, Origin, Ranking, nobody }
import ./tickets { Ticket, Tickets }

// The scores from `low` up to `high`, in rough units.
pub data Band { low: Rough, high: Rough }

// A ticket that may have moves in the band, and its rough score.
type Chosen { ticket: Ticket, score: Rough }

// What a ticket's moves have in common. The score is without the two buffers that they change, and
// the origin has the first of their offers.
type Base { score: F64, key: u64, origin: Origin }

// A pick is a move to be scored. It has its ticket's place in the block, above its own in the
// group.
const pick_bits = 10

const block_tickets = 128

// The places of each byte's set bits.
const set_bits: List<[u8; change_lanes]> = List.filled_by(256, byte => {
  var places = [u8(0); change_lanes], count = 0
  for bit in 0..change_lanes {
    places[count] = u8(bit)
    count += (byte >> bit) & 1
  }

  places
})

// This is all scratch space.
pub type Scorer {
  chosen: List<Chosen> = [],
  bases: List<Base> = [],
  picks: List<u32> = [],
  candidates: List<Candidate> = [],
}

pub fn Scorer.new() -> Scorer { Scorer {} }

// Picks the moves whose rough scores are in or near the band, and returns how many there are.
inline fn Scorer.pick(
  edit self,
  band: Band,
  level: Size,
  layers: [Layer],
  offers: Offers,
  setting: Setting,
) -> Size {
  var count = 0
  @bases.clear()
  for number, chosen in @chosen {
    (ticket, group) = (chosen.ticket, offers.groups[chosen.ticket.group])
    parent = layers[level + group.drop].nodes[ticket.parent]
    @bases.push(Base {
      score: parent.score
        - group.target_outlook
        - setting.outlook.of_scale(group.target_kind)
        - setting.outlook.of_scale(group.source_kind),
      key: parent.key,
      origin: Origin {
        offer: group.first,
        parent: ticket.parent,
        target: ticket.target,
        source: ticket.source,
      },
    })

    parent_score = chosen.score - group.best_change
    (low, high) = (band.low - rough_error - parent_score, band.high + rough_error - parent_score)
    if @picks.size < count + group.size + change_lanes { @picks.grow_by(group.size + 256, 0) }
    for start in 0..Int(group.size) by change_lanes {
      changes = offers.changes[group.first + start..group.first + start + change_lanes]
      var inside: u32 = 0
      for k in 0..change_lanes {
        inside |= if (low < changes[k]) & (changes[k] < high) { u32(1) << k } else { 0 }
      }

      inside &= (u32(1) << min(group.size - start, change_lanes)) - 1

      (places, first) = (set_bits[inside], u32((number << pick_bits) + start))
      edit picks = @picks[count..count + change_lanes]
      for k in 0..change_lanes { picks[k] = first +% u32(places[k]) }
      count += inside.count_ones()
    }
  }

  count
}

// Returns how many of the picks are in the band. The terms are added in a fixed order, since how
// the sum is rounded breaks ties.
inline fn Scorer.score(
  edit self,
  pick_count: Size,
  band: Band,
  offers: Offers,
  setting: Setting,
) -> Size {
  outlook = setting.outlook
  (low, high) = (outlook.exact(band.low), outlook.exact(band.high))
  @candidates.grow_to(pick_count, nobody)

  var count = 0
  for pick in @picks[..pick_count] {
    base = @bases[pick >> pick_bits]
    at = base.origin.offer + (pick & ((1 << pick_bits) - 1))
    offer = offers.all[at]
    score = base.score
      + offer.row_outlook
      + offer.growth_outlook
      + F64(offer.cost)
      + outlook.of_scale(offer.target_kind)
      + outlook.of_scale(offer.source_kind)
    @candidates[count] = Candidate {
      score,
      key: base.key +% offer.key_change,
      origin: Origin { ..base.origin, offer: at },
    }

    count += Int((low <= score) & (score < high))
  }

  count
}

// Has the offers listed for each chosen ticket's group.
inline fn Scorer.list_offers(
  self,
  level: Size,
  layers: [Layer],
  edit offers: Offers,
  setting: Setting,
  catalog: Catalog,
) {
  var state = State { held: [0; max_points] }
  for chosen in @chosen {
    ticket = chosen.ticket
    if not offers.groups[ticket.group].is_listed {
      layers[level + offers.groups[ticket.group].drop].load(
        ticket.parent,
        edit state,
        setting.machine,
      )
      offers.list(ticket.group, state, ticket.target, ticket.source, setting, catalog)
    }

    first = offers.groups[ticket.group].first
    offers.changes.prefetch(first)
    offers.all.prefetch(first)
  }
}

// The tickets are for `level`, and `layers` has the states of every level.
pub simd fn Scorer.score_band(
  edit self,
  tickets: Tickets,
  band: Band,
  level: Size,
  layers: [Layer],
  edit offers: Offers,
  edit ranking: Ranking,
  setting: Setting,
  catalog: Catalog,
) {
  var next = 0
  while next < tickets.size {
    @chosen.clear()
    while next < tickets.size and @chosen.size < block_tickets {
      next = tickets.some_below(band.high + rough_error, next, (ticket, score) => {
        offers.groups.prefetch(ticket.group)
        @chosen.push(Chosen { ticket, score })
      })
    }

    @list_offers(level, layers, edit offers, setting, catalog)
    count = @score(@pick(band, level, layers, offers, setting), band, offers, setting)
    ranking.add(@candidates[..count])
  }
}
