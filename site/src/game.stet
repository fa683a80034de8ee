// The state of the game, and all that a player can do to it.
import ./activity { Activity, empty_handed }
import ./bars { Bar }
import ./catalog
import ./change { Picks }
import ./draft { Choice, Draft }
import ./foreman { Hint }
import ./frame { Frame }
import ./job { Job }
import ./odd_jobs
import ./poses { Gap }
import ./saving
import ./serials { Serials }
import ./take_down { take_down }
import ./timeline { Timeline }
import ./triangle { Side }

live saved = saving.saved_progress(on.outside_change: follow_other_tab())

pub var job: Job = catalog.find(@saved.progress.last_job) else catalog.jobs[0]
var timeline = Timeline([])
pub var serials = Serials([])
pub var activity = empty_handed

// This lasts until the player does something else.
pub var hint: Hint? = none

pub live achieved = @saved.progress
live moves = @timeline.moves
pub live frame = Frame.built(@job.lot, @moves)
pub live can_undo = @timeline.can_undo()
pub live can_redo = @timeline.can_redo()

// What would come of each activity.
pub live draft = @activity.draft()
pub live outlook = @draft.outlook(@frame)
live change = if @activity is :change(picks) { picks.change() } else { none }
pub live prospect = @change.map(it => it.prospect(@job.lot, @moves))
pub live gap = gap_in_hand()
pub live is_testing = @activity == :load_test
pub live report = if @is_testing { @job.load(@frame) } else { none }
pub live is_lifting = @report is some(report) and report.finishes(@frame)

// The picture and the report are always of the open job, and of the crane as it stands.
tested claim @frame.lot == @job.lot and @frame.pair_count() == @moves.size

tested claim if @report is some(report) {
  report.weight == @job.weight and report.readings.map(reading => reading.member) == @frame.members
}

// Every bar that's saved for the open job is in the crane, so none is lost just by being left out.
tested claim @achieved.crane(@job.id) == @moves

// A change in hand is of a bar that's in the crane.
tested claim if @activity is :change(picks) { @frame.member_of(picks.bar) is not none }

// The gap of the pair that stops the change, or else of the pair in hand. It's the same on either
// side.
fn gap_in_hand() -> Gap? {
  if @prospect is some(prospect) { return poses.gap_of(try prospect.snag?.move, prospect.frame) }
  poses.gap_of(try @draft.move(:left), @frame)
}

// Opening a job

// This runs before the page is first drawn.
task start { put_up_saved_crane() }

pub fn open(chosen: Job) {
  if chosen.id == @job.id { return }
  @job = chosen
  @saved.keep_last_job(chosen)
  put_up_saved_crane()
}

// Opens the first odd job that isn't done yet.
pub fn open_odd_job() { open(odd_jobs.numbered(@achieved.next_odd_job())) }

pub fn open_next() {
  if catalog.after(@job) is some(next) { open(next) } else { open_odd_job() }
}

fn put_up_saved_crane() {
  @timeline = Timeline(@saved.load_crane(@job))
  @serials = Serials(@moves)
  put_down()
}

fn follow_other_tab() {
  crane = @saved.load_crane(@job)
  if crane == @moves { return }
  @timeline = Timeline(crane)
  @serials.follow(@moves)
  put_down()
}

pub fn dismiss_loss() { @saved.dismiss_loss() }

// Taking things in hand

// Whatever the player was doing is dropped, and so is any hint that went with it.
fn replace_activity(take next: Activity, take hint: Hint? = none) {
  @activity = next
  @hint = hint
}

// Lets go of the pair or the change in hand, or ends the load test.
pub fn put_down() { replace_activity(empty_handed) }

pub fn choose(choice: Choice) { replace_activity(@activity.after_choosing(choice, @frame)) }

pub fn place(bar: Bar, joint: Size) {
  // The frame may have been changed, by a key or by another tab, while the bar was being carried.
  if not @frame.is_spare(bar) { return }
  var placed = copy @draft
  placed.place(bar, joint)
  replace_activity(:pair(placed))
}

pub fn swap_bars() {
  if not @draft.has_both_bars() { return }
  var swapped = copy @draft
  swapped.swap_bars()
  replace_activity(:pair(swapped))
}

pub fn ask_foreman() {
  given = foreman.hint(@job, @moves)
  handed: Activity = match given {
    :pin(move) => :pair(Draft.holding(move))
    :change(chosen) => :change(Picks { bar: chosen.bar, replacement: chosen.replacement })
    :take_down(_) | :test_it => empty_handed
  }

  replace_activity(handed, hint: given)
}

pub fn start_test() {
  if @is_testing or @frame.members.is_empty() { return }
  replace_activity(:load_test)
  if @is_lifting { @saved.record_test(@job, @moves) }
}

// Altering the crane

pub fn swing(side: Side) {
  move = @draft.move(side) else return
  _ = @frame.check(move) catch _ { return }
  @timeline.step(it => it.push(move))
  after_step()
}

pub fn make_change() {
  chosen = @change else return
  lot = @job.lot
  @timeline.step(it => chosen.make(lot, edit it)) catch _ { return }
  after_step()
}

pub fn take_down_newest_pair() {
  @timeline.step(it => _ = it.pop())
  after_step()
}

pub fn take_down_picked_pair() {
  :change(picks) = @activity else return
  joint = picks.joint_to_take_down(@frame) else return
  @timeline.step(it => take_down(edit it, joint)) catch _ { return }
  after_step()
}

pub fn start_over() {
  @timeline.step(it => it.clear())
  after_step()
}

pub fn undo() {
  if @timeline.undo() { after_step() }
}

pub fn redo() {
  if @timeline.redo() { after_step() }
}

// The pair in hand may name a joint that has gone, so it's put down.
fn after_step() {
  put_down()
  @serials.follow(@moves)
  @saved.keep_crane(@job, @moves)
}
