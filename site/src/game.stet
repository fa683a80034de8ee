// The state of the game, and all that a player can do to it.
import ./bars { Bar }
import ./catalog
import ./change { Picks }
import ./draft { Choice, Draft }
import ./foreman { Hint }
import ./frame { Frame }
import ./job { Job }
import ./odd_jobs
import ./saving
import ./serials { Serials }
import ./take_down { take_down }
import ./timeline { Timeline }
import ./triangle { Side }

live saved = saving.saved_progress(on.outside_change: follow_other_tab())

pub var job: Job = catalog.find(@saved.progress.last_job) else catalog.jobs[0]
pub var draft = Draft {}
pub var picks: Picks? = none
var timeline = Timeline([])
pub var serials = Serials([])

// This lasts until the player does something else.
pub var hint: Hint? = none
pub var is_testing = false

pub live achieved = @saved.progress
live moves = @timeline.moves
pub live frame = Frame.built(@job.lot, @moves)
pub live outlook = @draft.outlook(@frame)
pub live change = @picks?.change()
pub live prospect = @change.map(it => it.prospect(@job.lot, @moves))
pub live report = if @is_testing { @job.load(@frame) } else { none }
pub live is_lifting = @report is some(report) and report.finishes(@frame)
pub live can_undo = @timeline.can_undo()
pub live can_redo = @timeline.can_redo()

// The picture and the report are always of the open job, and of the crane as it stands.
tested claim @frame.lot == @job.lot and @frame.pair_count() == @moves.size

tested claim if @report is some(report) {
  report.weight == @job.weight and report.readings.map(reading => reading.member) == @frame.members
}

// Every bar that's saved for the open job is in the crane, so none is lost just by being left out.
tested claim @achieved.crane(@job.id) == @moves

// A change in hand is of a bar that's in the crane, and never goes with a pair or a load.
tested claim if @picks is some(picks) {
  @frame.member_of(picks.bar) is not none and @draft == Draft {} and not @is_testing
}

// This runs before the page is first drawn.
task start { put_up_saved_crane() }

fn put_up_saved_crane() {
  @timeline = Timeline(@saved.load_crane(@job))
  @serials = Serials(@moves)
  put_down()
}

fn follow_other_tab() {
  crane = @saved.load_crane(@job)
  if crane == @moves { return }
  @timeline = Timeline(crane)
  @serials.follow(@moves)
  put_down()
}

pub fn dismiss_loss() { @saved.dismiss_loss() }

pub fn open(chosen: Job) {
  if chosen.id == @job.id { return }
  @job = chosen
  @saved.keep_last_job(chosen)
  put_up_saved_crane()
}

// Opens the first odd job that isn't done yet.
pub fn open_odd_job() { open(odd_jobs.numbered(@achieved.next_odd_job())) }

pub fn open_next() {
  if catalog.after(@job) is some(next) { open(next) } else { open_odd_job() }
}

pub fn choose(choice: Choice) {
  if choice is :bar(bar) and (@picks is not none or not @frame.is_spare(bar)) {
    pick_for_change(bar)
    return
  }

  turn_to_pair()
  @draft.choose(choice)
}

fn pick_for_change(bar: Bar) {
  next = if @picks is some(picks) { picks.then(bar) } else { some(Picks { bar }) }
  put_down()
  @picks = next
}

pub fn is_picked(bar: Bar) -> Bool {
  @draft.has(:bar(bar))
    or (@picks is some(picks) and (picks.bar == bar or picks.replacement == bar))
}

// Leaves all but the pair in hand.
fn turn_to_pair() {
  end_test()
  @hint = none
  @picks = none
}

pub fn place(bar: Bar, joint: Size) {
  // The frame may have been changed, by a key or by another tab, while the bar was being carried.
  if not @frame.is_spare(bar) { return }
  turn_to_pair()
  @draft.place(bar, joint)
}

pub fn swap_bars() {
  if not @draft.has_both_bars() { return }
  @hint = none
  @draft.swap_bars()
}

// Lets go of the pair or the change in hand, and takes off any load.
pub fn put_down() {
  turn_to_pair()
  @draft = Draft {}
}

pub fn ask_foreman() {
  put_down()
  @hint = foreman.hint(@job, @moves)
  match @hint {
    some(:pin(move)) => @draft = Draft.holding(move)
    some(:change(handed)) => @picks = Picks { bar: handed.bar, replacement: handed.replacement }
    else => {}
  }
}

pub fn swing(side: Side) {
  move = @draft.move(side) else return
  _ = @frame.check(move) catch _ { return }
  @timeline.step(it => it.push(move))
  after_change()
}

pub fn make_change() {
  chosen = @change else return
  lot = @job.lot
  @timeline.step(it => chosen.make(lot, edit it)) catch _ { return }
  after_change()
}

pub fn take_down_newest_pair() {
  @timeline.step(it => _ = it.pop())
  after_change()
}

// The joint that the picked bar's pair made, for as long as no replacement is picked.
pub fn picked_pair() -> Size? {
  if @change is not none { return none }
  @frame.member_of(try @picks?.bar)?.to
}

pub fn take_down_picked_pair() {
  joint = picked_pair() else return
  @timeline.step(it => take_down(edit it, joint)) catch _ { return }
  after_change()
}

pub fn start_over() {
  @timeline.step(it => it.clear())
  after_change()
}

pub fn undo() {
  if @timeline.undo() { after_change() }
}

pub fn redo() {
  if @timeline.redo() { after_change() }
}

pub fn start_test() {
  if @is_testing or @frame.members.is_empty() { return }
  put_down()
  @is_testing = true
  if @is_lifting { @saved.record_test(@job, @moves) }
}

pub fn end_test() { @is_testing = false }

// The pair in hand may name a joint that has gone, so it's put down.
fn after_change() {
  put_down()
  @serials.follow(@moves)
  @saved.keep_crane(@job, @moves)
}
