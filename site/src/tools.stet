// The buttons that act on the whole crane.
import icons { Icon }
import ./game

pub view Tools() {
  <div class="tools">
    <button disabled={not game.can_undo} on.click={game.undo()}>
      <Icon name={icons.undo_2}/>"Undo"
    </button>
    <button disabled={not game.can_redo} on.click={game.redo()}>
      <Icon name={icons.redo_2}/>"Redo"
    </button>
    <button disabled={game.frame.members.is_empty()} on.click={game.take_down_newest_pair()}>
      <Icon name={icons.minus}/>"Take down a pair"
    </button>
    <button disabled={game.frame.members.is_empty()} on.click={game.start_over()}>
      <Icon name={icons.rotate_ccw}/>"Start over"
    </button>
    <button on.click={game.ask_foreman()}><Icon name={icons.hard_hat}/>"Hint"</button>
  </div>
}
