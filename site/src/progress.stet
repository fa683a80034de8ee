// What's kept between visits. A crane is kept as its moves, which go through the rules again when
// they're loaded, so saved text can't put up a frame that breaks them.
import json { Json }
import ./frame { Move }
import ./job { Job }
import ./odd_jobs

pub data Progress {
  last_job: Text = "",
  cranes: Map<Text, List<Move>> = Map(),
  // The fewest bars with which each job has been finished.
  bests: Map<Text, Size> = Map(),
}

pub Progress is Json

pub fn Progress.crane(self, job_id: Str) -> List<Move> { @cranes.get(job_id) else [] }

pub fn Progress.keep_crane(edit self, job_id: Str, take moves: List<Move>) {
  if moves.is_empty() { _ = @cranes.swap_remove(job_id) } else { @cranes[job_id] = moves }
}

pub fn Progress.record_finish(edit self, job_id: Str, bar_count: Size) {
  // A best is never lost, and never gets worse.
  claim @bests.get(job_id) is some(best) and best <= bar_count
  claim every id, before in old @bests { @bests.get(id) is some(after) and after <= before }

  @bests[job_id] = min(bar_count, @bests.get(job_id) else bar_count)
}

pub table Standing | mark: Str | label: Str {
  open             | ""        | "not done yet"
  done             | "✓"       | "done"
  at_par           | "★"       | "done within par"
}

pub fn Progress.standing(self, job: Job) -> Standing {
  best = @bests.get(job.id) else return :open
  if best <= job.par() { :at_par } else { :done }
}

pub fn Progress.next_odd_job(self) -> odd_jobs.Number {
  var number: odd_jobs.Number = 1
  while @bests.has(odd_jobs.id(number)) { number += 1 }
  number
}
