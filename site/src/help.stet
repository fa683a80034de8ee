// How to play: the steps, which the first job shows, and the full rules in a dialog.
import icons { Icon }
import widgets/dialog
import widgets/shortcuts
import ./bars { Gauge }
import ./keys
import ./words

pub view Steps() {
  <ol class="steps">
    <li>"Pick a bar, then a lettered joint to pin it to."</li>
    <li>"Pin a second bar to another joint."</li>
    <li>"Where their circles cross, the two can meet. Pick a side, and that's a new joint."</li>
    <li>"Land a joint in the green ring, and run the load test."</li>
  </ol>
}

pub view Help() {
  var is_open = false

  <button class="ghost" aria-label="How to play" on.click={@is_open = true}>
    <Icon name={icons.circle_help}/><span class="wide-only">"How to play"</span>
  </button>
  if @is_open {
    <dialog.Dialog aria-label="The rules" on.close={@is_open = false}>
      <div class="help">
        <h2 tabindex="-1" autofocus>"How to play"</h2>
        <Steps/>
        <Rules/>
        <h3>"Keys"</h3>
        <shortcuts.Sheet commands={keys.commands}/>
        <button class="primary" on.click={@is_open = false}>"Got it"</button>
      </div>
    </dialog.Dialog>
  }
}

view Rules() {
  live strengths = Gauge.all.map(gauge => "{words.kilograms(gauge.strength)} if it's {gauge.name}")

  <h3>"Building"</h3>
  <p>
    "With a mouse, you can also drag a bar to its joint. Pick a bar or a joint again to let go of it."
  </p>
  <p>
    "Bars can't be cut, and each can be used once. They may cross each other, but not a building or"
    " the wires. Joints need at least a meter between them. Finish within par to earn a star."
  </p>
  <h3>"The load test"</h3>
  <p>
    <b class="pull">"Blue"</b> " bars are being pulled. A bar of any length takes a pull of"
    " {@strengths.join(", ")}."
  </p>
  <p>
    <b class="push">"Red"</b>
    " bars are being pushed, and long, slender ones buckle early. The heap"
    " shows the push that each can take. Test at any time: until you reach the ring, the load hangs"
    " from your newest joint."
  </p>
  <h3>"Changing a bar"</h3>
  <p>
    "Pick a bar of the crane in the picture, by its row in the load test, or by its empty place in the"
    " heap. Then pick a spare bar to replace it, or another bar of the crane to exchange it with. An"
    " equal length moves nothing, and any other moves that pair's joint, and perhaps later ones."
  </p>
  <p>
    "You're shown the new shape, and nothing changes until you press “Make the change”. It's refused"
    " if any pair couldn't be pinned. To drop it, pick the first bar again, or press Cancel or Escape."
  </p>
  <p>"Undo takes a change back. If one change would finish the job, Hint hands it to you."</p>
  <h3>"Taking down a pair"</h3>
  <p>
    "Pick either bar of a pair, as you would to change it, and press “Take down this pair”. Both go"
    " back to the heap, and their joint goes too. Nothing else moves, though later joints move up a"
    " letter. If other bars are pinned to that joint, take them down first."
  </p>
  <p>"“Take down a pair” removes the newest, whatever is picked. Undo takes either back."</p>
}
