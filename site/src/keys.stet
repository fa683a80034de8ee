// The keyboard's shortcuts. The same list feeds the help.
import widgets/shortcuts { Command }
import ./game
import ./hand

pub type Action = load_test | hint | swap | put_down | undo | redo

pub const commands: List<Command<Action>> = [
  Command { id: Action.load_test, label: "Load test", keys: "t" },
  Command { id: Action.hint, label: "Hint", keys: "h" },
  Command { id: Action.swap, label: "Swap the two bars", keys: "s" },
  Command {
    id: Action.put_down,
    label: "Drop the pair or change, or end the test",
    keys: "escape",
  },
  Command { id: Action.undo, label: "Undo", keys: "mod+z" },
  Command { id: Action.redo, label: "Redo", keys: "mod+shift+z" },
]

var listener = shortcuts.Listener()

pub fn press(event: KeyEvent) {
  pressed = @listener.press(event, commands) else return
  hand.let_go()
  match pressed {
    :load_test => game.start_test()
    :hint => game.ask_foreman()
    :swap => game.swap_bars()
    :put_down => game.put_down()
    :undo => game.undo()
    :redo => game.redo()
  }
}
