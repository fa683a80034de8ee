// The heap of bars. A bar that's been used leaves its place empty, so the others don't move, and
// the place shows its name in the crane.
import ./bars { Bar }
import ./game
import ./hand
import ./picture { units }
import ./steel
import ./words

pub view Heap() {
  <section class="heap" aria-label="The heap">
    <h3>
      "The heap "
      <small>
        "{game.frame.spare_bars().size} bars left"
        <span class="narrow-only">", with the push each can take"</span>
      </small>
    </h3>
    <div class="bars">
      for bar in game.job.lot.heap key bar { <HeapBar bar={bar}/> }
    </div>
  </section>
}

pub fn place_id(bar: Bar) -> HtmlName { "place-{bar.length}-{bar.gauge.name}" }

view HeapBar(bar: Bar) {
  live name = game.frame.member_of(bar).map(member => words.member_name(member))

  <button
    id={place_id(bar)}
    class="plain"
    class.used={@name is not none}
    aria-label="{words.bar_name(bar)} bar{@name.map(it => ", in the crane as {it}") else ""}"
    aria-pressed={game.activity.has_picked(bar)}
    on.click={hand.click(bar, event)}
    on.pointerenter={hand.hover(:bar(bar), event)}
    on.pointerleave={hand.leave()}
    on.pointerdown={hand.grab(bar, event)}
    on.pointermove={hand.drag(event)}
    on.pointerup={hand.drop()}
    on.pointercancel={hand.let_go()}
  >
    <span><b>"{bar.length} m"</b> " {bar.gauge.name}"</span>
    if @name is some(name) {
      <b class="name">{name}</b>
    } else {
      <svg viewBox="-10 -12 {units(9.0) + 20.0} 24" aria-hidden="true">
        <steel.Shape bar={bar}/>
      </svg>
    }
    <small><span class="wide-only">"push "</span>"≤ {words.kilograms(bar.push_limit())}"</small>
  </button>
}
