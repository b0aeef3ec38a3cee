// Scores the moves that tickets stand for, as far as they fall in a band of scores, and hands them
// to the ranking. It takes a block of tickets through each stage together.
import ./catalog { Catalog, State, max_points }
import ./layer { Layer }
import ./offers { Group, Offer, Offers, Setting }
import ./outlook { Outlook, Rough, rough_error }
import ./ranking { Candidate, Origin, Ranking, nobody }
import ./tickets { Ticket, Tickets }

// The scores from `low` up to `high`, in rough units.
pub data Band { low: Rough, high: Rough }

// How many tickets are looked at for a block, and how many moves are scored before they're ranked.
const block_tickets = 512
const block_candidates = 256

// This is all scratch space. A group has fewer than 2^10 moves.
pub type Scorer {
  chosen: List<u32> = List.filled(block_tickets, 0),  // places among the tickets
  candidates: List<Candidate> = List.filled(block_candidates + (1 << 10), nobody),
}

pub fn Scorer.new() -> Scorer { Scorer {} }

// Scores the moves of some of the chosen tickets. It returns how many tickets that was, and how
// many candidates they gave. The terms are added in a fixed order, since how the sum is rounded
// breaks ties.
simd fn score_some(
  chosen: [u32],
  tickets: Tickets,
  band: Band,
  above: [Layer],
  groups: [Group],
  offers: [Offer],
  outlook: Outlook,
  edit candidates: [Candidate],
) -> (Size, Size) {
  (low, high) = (outlook.exact(band.low), outlook.exact(band.high))
  var count = 0
  for done, place in chosen {
    if count >= block_candidates { return (done, count) }

    ticket = tickets.item(place)
    group = groups[ticket.group]
    if group.size == 0 { continue }
    parent = above[group.drop].nodes[ticket.parent]
    others_score = parent.score
      - group.target_outlook
      - outlook.of_scale(group.target_kind)
      - outlook.of_scale(group.source_kind)
    limit = Int(band.high) + rough_error - (Int(tickets.scores[place]) - group.best_change)
    var at = Int(group.first)
    loop {
      offer = offers[at]
      score = others_score
        + offer.row_outlook
        + offer.growth_outlook
        + F64(offer.cost())
        + outlook.of_scale(offer.target_kind())
        + outlook.of_scale(offer.source_kind())
      origin = Origin {
        offer: u32(at),
        parent: ticket.parent,
        target: ticket.target,
        source: ticket.source,
      }

      candidates[count] = Candidate { score, key: parent.key +% offer.key_change, origin }
      count += Int(low <= score) & Int(score < high)
      if offer.later_change >= limit { break }
      at += 1
    }
  }

  (chosen.size, count)
}

// Has the offers listed for each chosen ticket's group.
fn list_offers(
  chosen: [u32],
  tickets: Tickets,
  above: [Layer],
  edit offers: Offers,
  setting: Setting,
  catalog: Catalog,
) {
  for place in chosen { offers.groups.prefetch(tickets.groups[place]) }

  var state = State { held: [0; max_points] }
  for place in chosen {
    number = tickets.groups[place]
    if not offers.groups[number].is_listed {
      ticket = tickets.item(place)
      above[offers.groups[number].drop].load(ticket.parent, edit state, setting.machine)
      _ = offers.list(number, state, ticket.target, ticket.source, setting, catalog)
    }

    offers.all.prefetch(offers.groups[number].first)
  }
}

// `above` has the states of each level from the tickets' own upward.
pub fn Scorer.score_band(
  edit self,
  tickets: Tickets,
  band: Band,
  above: [Layer],
  edit offers: Offers,
  edit ranking: Ranking,
  setting: Setting,
  catalog: Catalog,
) {
  for start in 0..tickets.size by block_tickets {
    end = tickets.find_below(band.high + rough_error, start, edit @chosen)
    list_offers(@chosen[..end], tickets, above, edit offers, setting, catalog)
    var first = 0
    while first < end {
      (done, count) = score_some(
        @chosen[first..end],
        tickets,
        band,
        above,
        offers.groups,
        offers.all,
        setting.outlook,
        edit @candidates,
      )
      ranking.add(@candidates[..count])
      first += done
    }
  }
}
