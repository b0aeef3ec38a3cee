// Writes the best finds again with fused steps. This tries no new cancellation, so it leaves the
// whole budget to the searches, which are then just those of a run with no fused steps.
//
// What's made of a find mustn't depend on the finds for other numbers of temporaries, and an
// untangling with one kind of step mustn't depend on whether the other is on offer. Then raising
// the buffer limit or offering a kind only adds untanglings. Evaluation never costs more for
// another kind, so the winner is never dearer.
import parallel
import ./catalog { Catalog }
import ./contenders { Contenders, is_covered }
import ./costs { Fusions }
import ./draft { Draft }
import ./elimination { Eliminator }
import ./find { Find }
import ./machine { Machine, max_search_temporaries }
import ./retrace { retrace }
import ./search_result { SearchResult }
import ./tableau { Move }
import ./unfusing { in_plain_steps, without_dear_steps }

// A find, which may not fit, and its moves. It's retraced with at most these temporaries, by
// following `width` ways.
type Lead { find: Find, moves: List<Move>, temporaries: Size, width: Size }

// The first lead for each number of temporaries is retraced this widely, the next half as widely,
// then a third, and so on. So there's a bound on the work, whatever the budget.
const max_width = 64

// The cheapest finds of the searches that had this many temporaries.
fn best_leads(results: [SearchResult], temporaries: Size) -> List<Lead> {
  claim every lead in result {
    any found in results { identical(lead.find.draft, found.find.draft) }
  }

  var own =
    List.filled_by(results.size, at => at).filter(at => results[at].allowance == temporaries)
  own.sort_by(at => results[at].find.cost)

  var leads = List<Lead>()
  for place, at in own.first_items(max_width) {
    found = results[at]
    leads.push(Lead {
      find: found.find,
      moves: found.moves,
      temporaries,
      width: max_width / (place + 1),
    })
  }

  leads
}

// Plain elimination with a temporary, which fused steps may be able to do without. They may
// need less room too, so this takes no account of narrow words.
fn elimination_leads(drafts: [Frozen<Draft>]) -> List<Lead> {
  claim every lead in result {
    any draft in drafts { identical(lead.find.draft, draft) }
  }

  var leads = List<Lead>()
  for place, draft in drafts.first_items(max_width) {
    machine = Machine { ..draft.machine(1), headroom: :ample }
    var catalog = Catalog(machine.costs, machine.headroom), eliminator = Eliminator()
    start = catalog.first_state(draft.start)
    if eliminator.finish(start, Int.max_value(), machine, edit catalog) is none { continue }
    find = Find(draft, eliminator.moves, machine)
    leads.push(Lead {
      find,
      moves: eliminator.moves,
      temporaries: 0,
      width: max_width / (place + 1),
    })
  }

  leads
}

// Each kind that's on offer by itself, and then both.
fn selections(offered: Fusions) -> List<Fusions> {
  var all = List<Fusions>()
  for fusions in [
    Fusions { ..offered, add_multiple: none },
    Fusions { ..offered, add_shifted: none },
    offered,
  ] {
    if not fusions.is_empty() { _ = all.push_unique(fusions) }
  }

  all
}

// What to retrace for: each selection with no temporary, and with all that the lead allows.
fn Lead.machines(self, offered: Fusions) -> List<Machine> {
  var machines = List<Machine>()
  for usable in selections(offered) {
    for temporaries in 0..=@temporaries by max(@temporaries, 1) {
      machines.push(Machine { ..@find.draft.machine(temporaries), usable })
    }
  }

  machines
}

// The drafts differ at most in how they evaluate.
spec fn is_like(one: Draft, other: Draft) -> Bool {
  one.shape == other.shape
    and one.points == other.points
    and one.costs == other.costs
    and one.word_bits == other.word_bits
}

spec fn are_like(finds: [Find], draft: Draft) -> Bool {
  every find in finds { is_like(find.draft, draft) }
}

// The best of the lead's retracings for this machine.
fn Lead.retraced(self, machine: Machine) -> Contenders {
  claim are_like(result.finds, @find.draft)

  // No untangling that it finishes is lost.
  claim every retrace(_, _, _, _) returned untanglings {
    every untangling in untanglings {
      if Find.new(@find.draft, untangling.moves, machine) returns find {
        is_covered(find, result.finds) or not find.fits_words()
      }
    }
  }

  draft = @find.draft
  var best = Contenders()
  untanglings = retrace(draft.start, @moves, machine, @width)
  for at, untangling in untanglings {
    invariant are_like(best.finds, draft)
    invariant every done in untanglings[..at] {
      if Find.new(draft, done.moves, machine) returns find {
        is_covered(find, best.finds) or not find.fits_words()
      }
    }

    find = Find(draft, untangling.moves, machine)
    if draft.costs.of_steps(find.sketch.steps) != untangling.cost {
      panic("a recipe doesn't cost what its retracing said")
    }

    best.add(find)
  }

  best
}

// The best of these finds, with some or all of their fused steps written out, and with their own
// evaluation or that of `fused`. Each stage starts from the best of the last, so whichever wins has
// been tried without its dear steps, and in plain ones.
fn best_variants(take best: Contenders, fused: Frozen<Draft>) -> List<Find> {
  claim if are_like(old best.finds, fused) { are_like(result, fused) }
  claim every find in old best.finds { is_covered(find, result) }

  best.add_all(best.finds.flat_map(without_dear_steps))
  best.add_all(best.finds.map(in_plain_steps))
  best.add_all(best.finds.map(find => find.with_draft(fused)))
  best.finds
}

// The best recipes that come of the untangling as it was found, and of each retracing.
fn Lead.fused(self, offered: Fusions) -> List<Find> {
  claim are_like(result, @find.draft)

  // No untangling that's finished is lost.
  claim is_covered(@find, result) or not @find.fits_words()
  claim never uses retrace except [Lead.retraced]
  claim every Lead.retraced(_, _) returned best {
    every find in best.finds { is_covered(find, result) }
  }

  draft = @find.draft
  fused = Frozen.of(
    Draft.of(draft.shape, draft.points, draft.costs, draft.word_bits, offered)
      else panic("fusing made a value too wide")
  )

  var found = Contenders()
  found.add(@find)
  var finds = best_variants(found, fused)
  for machine in @machines(offered) { finds.append(best_variants(@retraced(machine), fused)) }

  finds
}

// The draft is like one of these, or like that of one of the results.
spec fn is_known(draft: Draft, results: [SearchResult], drafts: [Frozen<Draft>]) -> Bool {
  (any found in results { is_like(draft, found.find.draft) })
    or any other in drafts { is_like(draft, other) }
}

// More finds within the limit, made by the kinds of step that are on offer from what the searches
// found for these drafts.
pub fn fuse(
  results: [SearchResult],
  drafts: [Frozen<Draft>],
  offered: Fusions,
  buffer_limit: Size,
) -> List<Find> {
  claim every find in result { is_known(find.draft, results, drafts) }

  if offered.is_empty() { return [] }

  var leads = best_leads(results, 0)
  if leads.is_empty() { leads = elimination_leads(drafts) }
  for temporaries in 1..max_search_temporaries + 1 {
    invariant every lead in leads { is_known(lead.find.draft, results, drafts) }

    leads.append(best_leads(results, temporaries))
  }

  var fused = List<Find>()
  for made in take parallel.map(leads, lead => lead.fused(offered)) {
    invariant every find in fused { is_known(find.draft, results, drafts) }

    fused.append(made.filter(find => find.temporaries <= buffer_limit))
  }

  fused
}
