// The state of the game, and all that a player can do to it.
import ./catalog
import ./job { Job }

pub var job: Job = catalog.jobs[0]

pub fn open(chosen: Job) { @job = chosen }
