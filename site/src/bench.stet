// The panel for the pair or the change in progress, which says what to do next.
import icons { Icon }
import ./bars { Bar }
import ./change { Picks, Prospect }
import ./draft { Draft, Slot, Swing }
import ./foreman { Hint }
import ./game
import ./triangle { Side }
import ./words

// What the panel says. With `invites_test`, the load test's button stands out.
data Wording { label: Text, prompt: Text, is_refusal: Bool = false, invites_test: Bool = false }

// A pair and a change share the status lines, since a screen reader only announces what changes in
// lines that were already there.
pub view Bench() {
  live wording = match game.activity {
    :change(picks) => change_wording(picks)
    else => pair_wording()
  }

  <section class="bench sheet" aria-label={@wording.label}>
    if game.activity is :change(picks) { <ChangeCards picks={picks}/> } else { <PairCards/> }
    <div class="status-lines" role="status">
      <p class="prompt" class.refusal={@wording.is_refusal}>
        {game.hint.map(hint => hint_text(hint)) else @wording.prompt}
      </p>
      if game.prospect is some(prospect) { <Outcome prospect={prospect}/> }
    </div>
    if game.activity is :change(picks) { <ChangeButtons picks={picks}/> } else { <SwingButtons/> }
  </section>
  <button
    class="load-test"
    class.primary={@wording.invites_test}
    disabled={game.frame.members.is_empty()}
    on.click={game.start_test()}
  >
    <Icon name={icons.weight}/>"Load test"
  </button>
}

fn hint_text(hint: Hint) -> Text {
  match hint {
    :change(handed) => "The foreman hands you this change. {words.what_changes(game.frame, handed)}"
    :pin(move) => "The foreman hands you this pair. “{hinted_swing(move.side)}.”"
    :take_down(pairs) => "The foreman can't see a quick way on from here. He'd take down the last"
      + " {if pairs == 1 { "pair" } else { "{pairs} pairs" }}."
    :test_it => "The foreman nods. “That'll do. Hang the load on it.”"
  }
}

fn hinted_swing(side: Side) -> Text {
  :meets([one, other]) = game.outlook else panic("a hinted pair always meets")
  if one.side == side { words.swing_name(one, other) } else { words.swing_name(other, one) }
}

// The next pair

fn pair_wording() -> Wording {
  Wording {
    label: "The next pair",
    prompt: pair_prompt(),
    is_refusal: is_pair_refused(),
    invites_test: game.frame.hook_joint() is not none,
  }
}

fn pair_prompt() -> Text {
  match game.outlook {
    :unfinished if game.draft == Draft {} and game.frame.hook_joint() is some(joint) =>
      "Joint {words.joint_name(joint)} is at the hook point. Will it take the load?"
    :unfinished => words.prompt(game.draft)
    :misfit(reason) => words.misfit(reason)
    :meets(_) if is_pair_refused() =>
      "These bars meet, but there's no room on either side. Try another bar or joint."
    :meets(_) => "They meet! Pick a side for the new joint, or try another bar."
  }
}

fn is_pair_refused() -> Bool {
  match game.outlook {
    :unfinished => false
    :misfit(_) => true
    :meets(swings) => swings.all(swing => swing.refusal is not none)
  }
}

view PairCards() {
  <div class="slots">
    <SlotCard slot={game.draft.first}/>
    <PairButtons/>
    <SlotCard slot={game.draft.second}/>
  </div>
}

view SlotCard(slot: Slot) {
  <div class="slot" class.filled={slot.arm() is not none}>
    if slot.bar is some(bar) { <b>{words.bar_name(bar)}</b> } else { <span>"A bar"</span> }
    if slot.joint is some(joint) {
      <b>"on joint {words.joint_name(joint)}"</b>
      <small>{words.nearness(game.frame, game.frame.joints[joint])}</small>
    } else {
      <span>"on a joint"</span>
    }
  </div>
}

view PairButtons() {
  <div class="pair-buttons">
    <button
      class="icon ghost"
      aria-label="Swap the two bars"
      data-tip="Swap the two bars"
      disabled={not game.draft.has_both_bars()}
      on.click={game.swap_bars()}
    >
      <Icon name={icons.arrow_left_right}/>
    </button>
    <button
      class="icon ghost"
      aria-label="Put the pair down"
      data-tip="Put the pair down"
      disabled={game.draft == Draft {}}
      on.click={game.put_down()}
    >
      <Icon name={icons.x}/>
    </button>
  </div>
}

view SwingButtons() {
  :meets(swings) = game.outlook else return

  <div class="swings">
    for i, swing in swings { <SwingButton swing={swing} other={swings[1 - i]}/> }
  </div>
}

view SwingButton(swing: Swing, other: Swing) {
  live name = words.swing_name(swing, other)

  <div>
    <button disabled={swing.refusal is not none} on.click={game.swing(swing.side)}>{@name}</button>
    <small>
      if swing.refusal is some(reason) {
        {words.refusal(reason)}
      } else {
        {words.nearness(game.frame, swing.tip)}
      }
    </small>
  </div>
}

// A change

fn change_wording(picks: Picks) -> Wording {
  prompt = match picks.change() {
    some(chosen) => words.what_changes(game.frame, chosen)
    none => "Pick a spare bar to replace {words.bar_in(game.frame, picks.bar)},"
      + " or another bar of the crane to exchange it with."
  }

  Wording { label: "The change", prompt }
}

view ChangeCards(picks: Picks) {
  <div class="slots">
    <PickCard bar={picks.bar}/>
    <Icon name={icons.arrow_left_right}/>
    <PickCard bar={picks.replacement}/>
  </div>
}

view PickCard(bar: Bar?) {
  <div class="slot" class.filled={bar is not none}>
    if bar is some(picked) {
      <b>{words.bar_name(picked)}</b>
      if game.frame.member_of(picked) is some(member) {
        <b>"bar {words.member_name(member)}"</b>
      } else {
        <b>"from the heap"</b>
      }
    } else {
      <span>"Its replacement"</span>
    }
  </div>
}

view Outcome(prospect: Prospect) {
  frame = prospect.frame

  if prospect.snag is some(snag) {
    <p class="outcome refusal">{words.stopped_at(frame, snag)}</p>
  } else {
    nearest = frame.nearest_to_hook()
    <p class="outcome">
      "Nearest joint, {words.joint_name(nearest)}: "
      <b>{words.nearness(frame, frame.joints[nearest])}</b>
    </p>
  }
}

view ChangeButtons(picks: Picks) {
  live is_ready = game.prospect is some(prospect) and prospect.snag is none

  <div class="change-buttons">
    <button class="make" disabled={not @is_ready} on.click={game.make_change()}>
      "Make the change"
    </button>
    <button on.click={game.put_down()}>"Cancel"</button>
  </div>
  if picks.joint_to_take_down(game.frame) is some(joint) { <TakeDown joint={joint}/> }
}

view TakeDown(joint: Size) {
  <div class="take-down">
    <button
      aria-describedby="picked-pair"
      disabled={not game.frame.pinned_to(joint).is_empty()}
      on.click={game.take_down_picked_pair()}
    >
      "Take down this pair"
    </button>
    <p id="picked-pair">{words.what_comes_down(game.frame, joint)}</p>
  </div>
}
