// Writes the best finds again with fused steps. This tries no new cancellation, so it leaves the
// whole budget to the searches, which are then just those of a run with no fused steps.
//
// What's made of a find mustn't depend on the finds for other numbers of temporaries, and an
// untangling with one kind of step mustn't depend on whether the other is on offer. Then raising
// the buffer limit or offering a kind only adds untanglings. Evaluation never costs more for
// another kind, so the winner is never dearer.
import parallel
import ./catalog { Catalog }
import ./costs { Fusions }
import ./draft { Draft, Find, fits_words }
import ./elimination { Eliminator }
import ./plan { Machine, max_temporaries }
import ./program { has_fused_step }
import ./retrace { retrace }
import ./tableau { Move }

// Moves that finish a draft's untangling, and how many ways to follow in retracing them. If they
// aren't from a find, their own tactics may need more temporaries than are allowed.
type Lead {
  draft: Frozen<Draft>,
  moves: List<Move>,
  temporaries: Size,
  is_from_find: Bool,
  width: Size,
}

// The first lead for each number of temporaries is retraced this widely, the next half as widely,
// then a third, and so on. So there's a bound on the work, whatever the budget.
const max_width = 64

// The cheapest finds of the searches that had this many temporaries.
fn best_leads(finds: [Find], temporaries: Size) -> List<Lead> {
  claim every lead in result {
    any find in finds { identical(lead.draft, find.draft) }
  }

  var own =
    List.filled_by(finds.size, at => at).filter(at => finds[at].machine.temporaries == temporaries)
  own.sort_by(at => finds[at].cost)

  var leads = List<Lead>()
  for place, at in own.first_items(max_width) {
    leads.push(Lead {
      draft: finds[at].draft,
      moves: finds[at].moves,
      temporaries,
      is_from_find: true,
      width: max_width / (place + 1),
    })
  }

  leads
}

// Plain elimination with a temporary, which fused steps may be able to do without. They may
// need less room too, so this takes no account of narrow words.
fn elimination_leads(drafts: [Frozen<Draft>]) -> List<Lead> {
  claim every lead in result {
    any draft in drafts { identical(lead.draft, draft) }
  }

  var leads = List<Lead>()
  for place, draft in drafts.first_items(max_width) {
    machine = Machine { costs: draft.costs, product_count: draft.points.size, temporaries: 1 }
    var catalog = Catalog(draft.costs), eliminator = Eliminator()
    start = catalog.first_state(draft.start)
    if eliminator.finish(start, Int.max_value(), machine, edit catalog) is none { continue }
    leads.push(Lead {
      draft,
      moves: eliminator.moves,
      temporaries: 0,
      is_from_find: false,
      width: max_width / (place + 1),
    })
  }

  leads
}

// Each kind that's on offer by itself, and then both.
fn selections(offered: Fusions) -> List<Fusions> {
  var all = List<Fusions>()
  for fusions in [
    Fusions { ..offered, add_multiple: none },
    Fusions { ..offered, add_shifted: none },
    offered,
  ] {
    if not fusions.is_empty() { _ = all.push_unique(fusions) }
  }

  all
}

// If the recipe fits, one of the finds is as good.
spec fn is_covered(recipe: Find, finds: [Find]) -> Bool {
  if recipe.fits() {
    any find in finds { find.is_as_good_as(recipe) }
  }
}

// It's none unless the untangling fits the words and has a fused step. Plain ones are left to the
// searches.
fn Lead.retraced(self, draft: Frozen<Draft>, machine: Machine) -> Find? {
  claim if result is some(find) { identical(find.draft, draft) }

  untanglings = retrace(draft.start, @moves, machine, @width)
  untangling = try untanglings.first()
  if not fits_words(draft, untangling.moves, machine) { return none }

  find = Find(draft, untangling.moves, machine)
  if draft.costs.of_steps(find.sketch.steps) != untangling.cost {
    panic("a recipe doesn't cost what its retracing said")
  }

  if has_fused_step(find.sketch.steps) { find } else { none }
}

// The drafts differ at most in how they evaluate.
spec fn is_like(one: Draft, other: Draft) -> Bool {
  one.shape == other.shape
    and one.points == other.points
    and one.costs == other.costs
    and one.word_bits == other.word_bits
}

// Fuses the evaluation, and puts it with the untangling as it was found, and with each retracing.
// Those are with no temporary, and with all that its search had.
fn Lead.fused(self, offered: Fusions) -> List<Find> {
  claim every find in result { is_like(find.draft, @draft) }

  // No untangling that's finished is lost.
  claim every retrace(_, _, machine, _) returned untanglings {
    every untangling in untanglings { is_covered(Find(@draft, untangling.moves, machine), result) }
  }

  draft = Frozen.of(
    Draft.of(@draft.shape, @draft.points, @draft.costs, @draft.word_bits, offered)
      else panic("fusing made a value too wide")
  )
  plain = draft.machine(@temporaries)

  var finds = List<Find>()
  if @is_from_find and fits_words(draft, @moves, plain) { finds.push(Find(draft, @moves, plain)) }
  for fusions in selections(offered) {
    for temporaries in 0..=@temporaries by max(@temporaries, 1) {
      if @retraced(draft, Machine { ..plain, temporaries, fusions }) is some(find) {
        finds.push(find)
      }
    }
  }

  finds
}

// The draft is like one of these, or like that of one of the finds.
spec fn is_known(draft: Draft, finds: [Find], drafts: [Frozen<Draft>]) -> Bool {
  (any find in finds { is_like(draft, find.draft) })
    or any other in drafts { is_like(draft, other) }
}

// More finds, made by the kinds of step that are on offer from what the searches found for these
// drafts.
pub fn fuse(finds: [Find], drafts: [Frozen<Draft>], offered: Fusions) -> List<Find> {
  claim every find in result { is_known(find.draft, finds, drafts) }

  if offered.is_empty() { return [] }

  var leads = best_leads(finds, 0)
  if leads.is_empty() { leads = elimination_leads(drafts) }
  for temporaries in 1..max_temporaries + 1 {
    invariant every lead in leads { is_known(lead.draft, finds, drafts) }

    leads.append(best_leads(finds, temporaries))
  }

  var fused = List<Find>()
  for made in take parallel.map(leads, lead => lead.fused(offered)) {
    invariant every find in fused { is_known(find.draft, finds, drafts) }

    fused.append(made)
  }

  fused
}
