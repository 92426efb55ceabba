// The keyboard's shortcuts. The help sheet is drawn from the same lists.
import widgets/shortcuts { Command }
import ./aim
import ./draft
import ./editor
import ./game
import ./playback
import ./rules/aiming { curved_by }
import ./rules/editing { Tool }
import ./rules/stick { Style, Throw }

pub type Order =
  | throw
  | curve(notches: Int)
  | style(Style)
  | replay
  | skip
  | help
  | tool(Tool)
  | switch
  | flip
  | undo
  | redo

pub live all: List<Command<Order>> = [
  Command { id: :throw, label: "Throw", keys: "t" },
  Command { id: :curve(-1), label: "Curve left", keys: "q" },
  Command { id: :curve(1), label: "Curve right", keys: "e" },
  Command { id: :style(:skim), label: "Skim", keys: "1" },
  Command { id: :style(:toss), label: "Toss", keys: "2" },
  Command { id: :style(:lob), label: "Lob", keys: "3" },
  Command { id: :replay, label: "Replay or pause", keys: "r" },
  Command { id: :skip, label: "Skip to the end", keys: "s" },
  Command { id: :help, label: "How to play", keys: "?" },
]

pub live drafting: List<Command<Order>> = [
  Command { id: :tool(:weed), label: "Weed", keys: "w" },
  Command { id: :tool(:tulip), label: "Tulip", keys: "u" },
  Command { id: :tool(:hedge), label: "Hedge", keys: "h" },
  Command { id: :tool(:move), label: "Move", keys: "m" },
  Command { id: :tool(:stretch), label: "Stretch", keys: "l" },
  Command { id: :tool(:remove), label: "Remove", keys: "x" },
  Command { id: :switch, label: "Edit or try", keys: "d" },
  Command { id: :flip, label: "Flip", keys: "f" },
  Command { id: :undo, label: "Undo", keys: "mod+z" },
  Command { id: :redo, label: "Redo", keys: "mod+shift+z" },
]

live working = if game.venue is :draft { @all + @drafting } else { @all }

pub var shows_help = false
var listener = shortcuts.Listener()

// The help covers the garden, so no chase plays while it's open.
tested claim if @shows_help { not playback.is_playing }

pub fn show_help(is_shown: Bool) {
  if is_shown { playback.pause() }
  @shows_help = is_shown
}

pub fn press(event: KeyEvent) {
  order = @listener.press(event, @working) else return
  if event.repeat and order is not :curve(_) { return }
  match order {
    :throw => game.throw_stick()
    :curve(notches) => aim.line_up(curved_by(aim.throw, notches))
    :style(style) => aim.line_up(Throw { ..aim.throw, style })
    :replay => if not game.is_editing { playback.play_or_pause() }
    :skip => if not game.is_editing { playback.skip() }
    :help => show_help(true)
    :tool(tool) => {
      game.set_editing(true)
      editor.choose(tool)
    }
    :switch => game.set_editing(not game.is_editing)
    :flip => editor.flip()
    :undo => draft.undo()
    :redo => draft.redo()
  }
}
