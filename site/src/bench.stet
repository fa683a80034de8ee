// The panel for the pair in progress, which says what to do next.
import icons { Icon }
import ./draft { Draft, Slot, Swing }
import ./foreman { Hint }
import ./game
import ./triangle { Side }
import ./words

pub view Bench() {
  <section class="bench sheet" aria-label="The next pair">
    <div class="slots">
      <SlotCard slot={game.draft.first}/>
      <PairButtons/>
      <SlotCard slot={game.draft.second}/>
    </div>
    <p class="prompt" class.refusal={is_refused()} role="status">{prompt()}</p>
    if game.outlook is :meets(swings) {
      <div class="swings">
        for i, swing in swings { <SwingButton swing={swing} other={swings[1 - i]}/> }
      </div>
    }
  </section>
  <button
    class="load-test"
    class.primary={game.frame.hook_joint() is not none}
    disabled={game.frame.members.is_empty()}
    on.click={game.start_test()}
  >
    <Icon name={icons.weight}/>"Load test"
  </button>
}

fn is_refused() -> Bool {
  match game.outlook {
    :unfinished => false
    :misfit(_) => true
    :meets(swings) => swings.all(swing => swing.refusal is not none)
  }
}

fn hint_text(hint: Hint) -> Text {
  match hint {
    :pin(move) => "The foreman hands you this pair. “{hinted_swing(move.side)}.”"
    :take_down(pairs) => "The foreman can't see a quick way on from here. He'd take down the last"
      + " {if pairs == 1 { "pair" } else { "{pairs} pairs" }}."
    :test_it => "The foreman nods. “That'll do. Hang the load on it.”"
  }
}

fn hinted_swing(side: Side) -> Text {
  :meets([one, other]) = game.outlook else panic("a hinted pair always meets")
  if one.side == side { words.swing_name(one, other) } else { words.swing_name(other, one) }
}

fn prompt() -> Text {
  if game.hint is some(hint) { return hint_text(hint) }
  match game.outlook {
    :unfinished if game.draft == Draft {} and game.frame.hook_joint() is some(joint) =>
      "Joint {words.joint_name(joint)} is at the hook point. Will it take the load?"
    :unfinished => words.prompt(game.draft)
    :misfit(reason) => words.misfit(reason)
    :meets(_) if is_refused() =>
      "These bars meet, but there's no room on either side. Try another bar or joint."
    :meets(_) => "They meet! Pick a side for the new joint, or try another bar."
  }
}

view SlotCard(slot: Slot) {
  <div class="slot" class.filled={slot.arm() is not none}>
    if slot.bar is some(bar) { <b>{words.bar_name(bar)}</b> } else { <span>"A bar"</span> }
    if slot.joint is some(joint) {
      <b>"on joint {words.joint_name(joint)}"</b>
      <small>{words.nearness(game.frame, game.frame.joints[joint])}</small>
    } else {
      <span>"on a joint"</span>
    }
  </div>
}

view SwingButton(swing: Swing, other: Swing) {
  live name = words.swing_name(swing, other)

  <div>
    <button disabled={swing.refusal is not none} on.click={game.swing(swing.side)}>{@name}</button>
    <small>
      if swing.refusal is some(reason) {
        {words.refusal(reason)}
      } else {
        {words.nearness(game.frame, swing.tip)}
      }
    </small>
  </div>
}

view PairButtons() {
  <div class="pair-buttons">
    <button
      class="icon ghost"
      aria-label="Swap the two bars"
      data-tip="Swap the two bars"
      disabled={not game.draft.has_both_bars()}
      on.click={game.swap_bars()}
    >
      <Icon name={icons.arrow_left_right}/>
    </button>
    <button
      class="icon ghost"
      aria-label="Put the pair down"
      data-tip="Put the pair down"
      disabled={game.draft == Draft {}}
      on.click={game.put_down()}
    >
      <Icon name={icons.x}/>
    </button>
  </div>
}
