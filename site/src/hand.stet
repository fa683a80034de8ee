// What the mouse is pointing at or carrying. A finger only taps, so that it can still scroll.
import page
import ./bars { Bar }
import ./camera
import ./draft { Choice, Draft }
import ./game
import ./geometry { Point, distance }
import ./picture

// A press that wanders less than this many pixels is a click.
const drag_threshold = 8.0

// A carried bar jumps to a joint from this many meters away.
const snap_distance = 1.4

data Press { bar: Bar, start: Point }

var press: Press? = none
var has_dragged = false
var pointer = Point {}
var hovered: Choice? = none

pub data Carried { bar: Bar, at: Point, joint: Size? }

pub live carried = if @has_dragged and @press is some(press) { carry(press.bar) } else { none }

// The pair as it would be after a click or a drop here.
pub live preview = draft_after_release()

fn carry(bar: Bar) -> Carried? {
  joints = game.frame.joints
  nearest = try joints.min_by(joint => distance(joint, @pointer))
  if distance(nearest, @pointer) > snap_distance {
    return Carried { bar, at: @pointer, joint: none }
  }

  Carried { bar, at: nearest, joint: joints.find(nearest) }
}

fn draft_after_release() -> Draft? {
  var next = copy game.draft
  if @carried is some(carried) {
    next.place(carried.bar, try carried.joint)
    return next
  }

  choice = try @hovered
  if next.has(choice) or not choice.is_on_offer(game.frame) or game.report is not none {
    return none
  }

  next.choose(choice)
  next
}

pub fn hover(choice: Choice, event: PointerEvent) {
  if not event.touch { @hovered = choice }
}

pub fn leave() { @hovered = none }

fn on_screen(event: PointerEvent) -> Point { Point { x: event.client_x, y: event.client_y } }

pub fn on_lot(event: PointerEvent) -> Point? {
  scene = try page.rect("#scene")
  picture.point_at(
    camera.shown,
    (event.client_x - scene.x) / scene.width,
    (event.client_y - scene.y) / scene.height,
  )
}

pub fn grab(bar: Bar, event: PointerEvent) {
  @has_dragged = false
  if event.button == 0 and not event.touch and game.frame.is_spare(bar) {
    @press = Press { bar, start: on_screen(event) }
  }
}

pub fn drag(event: PointerEvent) {
  start = (@press else return).start
  if distance(start, on_screen(event)) > drag_threshold { @has_dragged = true }
  @pointer = on_lot(event) else return
}

pub fn drop() {
  if @carried is some(carried) and carried.joint is some(joint) { game.place(carried.bar, joint) }
  let_go()
}

pub fn let_go() { @press = none }

// The browser sends a click at the end of a drag too. One from the keyboard has a count of zero.
pub fn click(bar: Bar, event: PointerEvent) {
  if not @has_dragged or event.click_count == 0 { game.choose(:bar(bar)) }
}
