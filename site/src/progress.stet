// What's kept between visits. A crane is kept as its moves, which go through the rules again when
// they're loaded, so saved text can't put up a frame that breaks them.
import json { Json }
import ./frame { Frame, Move }
import ./job { Job }
import ./odd_jobs

pub data Progress {
  last_job: Text = "",
  cranes: Map<Text, List<Move>> = Map(),
  // The fewest bars with which each job has been finished.
  bests: Map<Text, Size> = Map(),
  // Some of it was lost, and the player hasn't yet dismissed the notice of that.
  has_loss: Bool = false,
}

pub Progress is Json { is_saved = true }

pub fn Progress.crane(self, job_id: Str) -> List<Move> { @cranes.get(job_id) else [] }

pub fn Progress.keep_crane(edit self, job_id: Str, take moves: List<Move>) {
  // Nothing else that's saved is touched.
  claim @crane(job_id) == old moves
  claim every id: Text { id == job_id or @cranes.get(id) == (old @cranes).get(id) }
  claim identical(@bests, old @bests) and @last_job == old @last_job and @has_loss == old @has_loss

  if moves.is_empty() { _ = @cranes.swap_remove(job_id) } else { @cranes[job_id] = moves }
}

// Drops the first of a job's pairs that the rules refuse, and all that follow it.
pub fn Progress.cut_back(edit self, job: Job) {
  spec before = old @crane(job.id)
  claim @crane(job.id) == before[..Frame.built(job.lot, before).pair_count()]

  // It's a loss just if a bar has gone, and no other crane or any best is touched.
  claim @has_loss == (old @has_loss or @crane(job.id).size < before.size)
  claim every id: Text { id == job.id or @cranes.get(id) == (old @cranes).get(id) }
  claim identical(@bests, old @bests)

  crane = @crane(job.id)
  standing = Frame.built(job.lot, crane).pair_count()
  if standing == crane.size { return }
  @keep_crane(job.id, crane[..standing])
  @has_loss = true
}

// It judges the crane for itself, so that no caller can mark a job as done without a lift.
pub fn Progress.record_test(edit self, job: Job, moves: [Move]) {
  spec bar_count = Frame.built(job.lot, moves).members.size
  claim if job.is_done_by(moves) {
    @bests.get(job.id) is some(best)
      and best <= bar_count
      and (best == bar_count or (old @bests).get(job.id) == best)
  } else {
    identical(self, old self)
  }

  // A best is never lost, and never gets worse. No other job's changes, and nor does any crane.
  claim every id, before in old @bests { @bests.get(id) is some(after) and after <= before }
  claim every id: Text { id == job.id or @bests.get(id) == (old @bests).get(id) }
  claim identical(@cranes, old @cranes)

  if not job.is_done_by(moves) { return }
  bars = Frame.built(job.lot, moves).members.size
  @bests[job.id] = min(bars, @bests.get(job.id) else bars)
}

pub table Standing | mark: Str | label: Str {
  open             | ""        | "not done yet"
  done             | "✓"       | "done"
  at_par           | "★"       | "done within par"
}

pub fn Progress.standing(self, job: Job) -> Standing {
  claim (result == :open) == not @bests.has(job.id)
  claim (result == :at_par) == (@bests.get(job.id) is some(bars) and bars <= 2 * job.plan.size)

  best = @bests.get(job.id) else return :open
  if best <= job.par() { :at_par } else { :done }
}

spec fn Progress.is_first_unfinished(self, number: odd_jobs.Number) -> Bool {
  not @bests.has(odd_jobs.id(number))
    and every earlier: odd_jobs.Number { earlier >= number or @bests.has(odd_jobs.id(earlier)) }
}

pub fn Progress.next_odd_job(self) -> odd_jobs.Number {
  claim @is_first_unfinished(result)

  var number: odd_jobs.Number = 1
  while @bests.has(odd_jobs.id(number)) { number += 1 }
  number
}

// The odd jobs that can be picked while this one is open, in order.
pub fn Progress.odd_jobs_on_offer(self, open: odd_jobs.Number) -> List<odd_jobs.Number> {
  // Each is there once.
  claim every i in 1..result.size { result[i - 1] < result[i] }
  claim every number: odd_jobs.Number {
    result.has(number)
      == (@bests.has(odd_jobs.id(number)) or @is_first_unfinished(number) or number == open)
  }

  finished = @bests.keys().filter_map(id => odd_jobs.number_of(id))
  Set.of(finished + [@next_odd_job(), open]).keys().sorted()
}
