// What the player is doing. It's only ever one thing, so taking up another lets go of the last.
import ./bars { Bar }
import ./change { Picks }
import ./draft { Choice, Draft }
import ./frame { Frame }

pub type Activity = pair(Draft) | change(Picks) | load_test

pub const empty_handed = Activity.pair(Draft {})

// The pair in hand, which is empty during a change or a load test.
pub fn Activity.draft(self) -> Draft {
  if self is :pair(draft) { draft } else { Draft {} }
}

pub fn Activity.has_picked(self, bar: Bar) -> Bool {
  match self {
    :pair(draft) => draft.has(:bar(bar))
    :change(picks) => picks.bar == bar or picks.replacement == bar
    :load_test => false
  }
}

// A bar goes to the change that's in hand, or starts one if it's in the crane. All else is for a
// pair.
pub fn Activity.after_choosing(self, choice: Choice, frame: Frame) -> Activity {
  if choice is :bar(bar) {
    if self is :change(picks) { return :change(picks.then(bar) else return empty_handed) }
    if not frame.is_spare(bar) { return :change(Picks { bar }) }
  }

  var draft = @draft()
  draft.choose(choice)
  :pair(draft)
}
