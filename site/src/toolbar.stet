// The tray's buttons, and the keyboard's shortcuts.
import icons { Icon }
import viewport
import widgets/shortcuts { Command }
import ./layout
import ./rules/work { Work }
import ./game
import ./stamping

pub type Action = undo | redo | hint | stamp_others | copy_borders

pub const commands: List<Command<Action>> = [
  Command { id: :undo, label: "Undo", keys: "mod+z" },
  Command { id: :redo, label: "Redo", keys: "mod+shift+z" },
  Command { id: :hint, label: "Hint", keys: "h" },
  Command { id: :stamp_others, label: "Stamp others", keys: "s" },
  Command { id: :copy_borders, label: "Copy borders", keys: "c" },
]

var listener = shortcuts.Listener()

pub fn press(event: KeyEvent) {
  chosen = @listener.press(event, commands) else return
  match chosen {
    :undo => game.undo_move()
    :redo => game.redo_move()
    _ if game.is_solved => {}
    :hint => game.take_hint()
    :stamp_others => stamping.stamp_known()
    :copy_borders => stamping.copy_borders()
  }
}

pub view Toolbar() {
  var tip_side = "bottom"

  // A tooltip opens away from the slab, which is under these buttons only in the large layout.
  task follow_the_layout {
    restart on viewport.width

    @tip_side = if layout.is_wide() { "top" } else { "bottom" }
  }

  <div class="tools">
    <button
      class="icon"
      aria-label="Undo"
      data-tip="Undo"
      data-tip-side={@tip_side}
      disabled={not game.history.can_undo()}
      on.click={game.undo_move()}
    >
      <Icon name={icons.undo_2}/>
    </button>
    <button
      class="icon"
      aria-label="Redo"
      data-tip="Redo"
      data-tip-side={@tip_side}
      disabled={not game.history.can_redo()}
      on.click={game.redo_move()}
    >
      <Icon name={icons.redo_2}/>
    </button>
    <button
      class="icon"
      aria-label="Start over"
      data-tip="Start over"
      data-tip-side={@tip_side}
      disabled={game.work == Work()}
      on.click={game.start_over()}
    >
      <Icon name={icons.eraser}/>
    </button>
    <button aria-label="Hint" disabled={game.is_solved} on.click={game.take_hint()}>
      <Icon name={icons.lightbulb}/><span class="spare-words">"Hint"</span>
    </button>
  </div>
}
