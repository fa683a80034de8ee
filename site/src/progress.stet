// What's kept between visits. A crane is kept as its moves, which go through the rules again when
// they're loaded, so saved text can't put up a frame that breaks them.
import json { Json }
import ./frame { Move }

pub data Progress { last_job: Text = "", cranes: Map<Text, List<Move>> = Map() }
pub Progress is Json

pub fn Progress.crane(self, job_id: Str) -> List<Move> { @cranes.get(job_id) else [] }

pub fn Progress.keep_crane(edit self, job_id: Str, take moves: List<Move>) {
  if moves.is_empty() { _ = @cranes.swap_remove(job_id) } else { @cranes[job_id] = moves }
}
