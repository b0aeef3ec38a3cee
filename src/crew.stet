// Runs searches on all cores. Each core takes up a searcher that an earlier search has left, along
// with all that it has worked out.
import cores
import parallel
import ./draft { Draft }
import ./find { moves_fit_words }
import ./machine { Machine }
import ./search { Outcome, Searcher }

pub data Job { draft: Frozen<Draft>, machine: Machine }

// The next job is the last in the list.
type Agenda { jobs: List<Job>, idle: List<Box<Searcher>>, outcomes: List<Outcome> }
type Started { number: Size, job: Job, searcher: Box<Searcher>? }
type Finished { number: Size, outcome: Outcome, searcher: Box<Searcher>? }

fn Agenda.start_next(edit self) -> Started? {
  job = try @jobs.pop()
  Started { number: @outcomes.size - 1 - @jobs.size, job, searcher: @idle.pop() }
}

// Beyond this, starting afresh is about as quick as fetching from a larger cache.
const max_cache_size = 40_000

fn run_job(take started: Started, budget: Size) -> Finished {
  Started { number, job, searcher: idle } = take started
  var searcher = take idle else Box.of(Searcher(job.machine.costs, job.machine.headroom))
  outcome = searcher.search(
    job.draft.start,
    job.draft.points,
    job.machine,
    budget,
    moves => moves_fit_words(job.draft, moves, job.machine),
  )
  Finished {
    number,
    outcome,
    searcher: if searcher.cache_size() > max_cache_size { none } else { searcher },
  }
}

fn Agenda.finish(edit self, take finished: Finished) {
  Finished { number, outcome, searcher } = take finished
  @outcomes[number] = outcome
  if take searcher is some(idle) { @idle.push(idle) }
}

// Gives each job the same budget, and returns the outcomes in the order of the jobs. They all have
// to have the same costs and headroom.
pub fn search_all(take jobs: List<Job>, budget: Size) -> List<Outcome> {
  claim result.size == (old jobs).size
  claim every outcome in result { outcome.tried <= budget }

  count = jobs.size
  outcomes = List.filled(count, Outcome { cheapest: none, tried: 0 })
  jobs.reverse()
  agenda = parallel.work_through(
    Agenda { jobs, idle: [], outcomes },
    at_once: cores.count(),
    next: (edit waiting) => waiting.start_next(),
    run: (take started) => run_job(started, budget),
    finish: (edit waiting, take finished) => waiting.finish(finished),
  )

  // A proof can't follow the jobs across cores.
  if agenda.outcomes.size != count { panic("a job has no outcome") }
  if agenda.outcomes.any(outcome => outcome.tried > budget) { panic("a job overspent") }
  take agenda.outcomes
}
