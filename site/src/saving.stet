// The player's progress, which is kept in the browser and shared by every tab.
import storage
import ./frame { Move }
import ./job { Job }
import ./progress { Progress }
import ./salvage

// `on.outside_change` hears when another tab has saved.
pub helper saved_progress(on.outside_change) {
  live slot = storage.slot(
    "progress",
    Progress {},
    from_text: text => salvage.read_progress(text),
    on.outside_change: on.outside_change(),
  )

  pub live progress = @slot.value

  // A crane that breaks a rule is cut back, and saved like that, so that its loss is told just
  // once. That waits until it's loaded, since it needs the job, and making an odd job is slow.
  pub fn load_crane(job: Job) -> List<Move> {
    var sound = copy @progress
    sound.cut_back(job)
    if sound != @progress { @slot.change(it => it.cut_back(job)) }
    @progress.crane(job.id)
  }

  pub fn keep_crane(job: Job, crane: [Move]) { @slot.change(it => it.keep_crane(job.id, crane)) }

  pub fn keep_last_job(job: Job) { @slot.change(it => it.last_job = job.id) }

  pub fn record_test(job: Job, crane: [Move]) { @slot.change(it => it.record_test(job, crane)) }

  pub fn dismiss_loss() { @slot.change(it => it.has_loss = false) }
}
