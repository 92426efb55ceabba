// The keyboard's shortcuts. The help sheet is drawn from the same list.
import widgets/shortcuts { Command }
import ./game
import ./playback
import ./rules/aiming { curved_by }
import ./rules/stick { Style, Throw }

pub type Order = throw | curve(notches: Int) | style(Style) | replay | skip | help

pub live all: List<Command<Order>> = [
  Command { id: :throw, label: "Throw", keys: "t" },
  Command { id: :curve(-1), label: "Curve left", keys: "q" },
  Command { id: :curve(1), label: "Curve right", keys: "e" },
  Command { id: :style(:skim), label: "Skim", keys: "1" },
  Command { id: :style(:toss), label: "Toss", keys: "2" },
  Command { id: :style(:lob), label: "Lob", keys: "3" },
  Command { id: :replay, label: "Replay or pause", keys: "r" },
  Command { id: :skip, label: "Skip to the end", keys: "s" },
  Command { id: :help, label: "How to play", keys: "?" },
]

pub var shows_help = false
var listener = shortcuts.Listener()

// The help covers the garden, so no chase plays while it's open.
tested claim if @shows_help { not playback.is_playing }

pub fn show_help(is_shown: Bool) {
  if is_shown { playback.pause() }
  @shows_help = is_shown
}

pub fn press(event: KeyEvent) {
  order = @listener.press(event, @all) else return
  if event.repeat and order is not :curve(_) { return }
  match order {
    :throw => game.throw_stick()
    :curve(notches) => game.aim(curved_by(game.throw, notches))
    :style(style) => game.aim(Throw { ..game.throw, style })
    :replay => if not game.is_editing { playback.play_or_pause() }
    :skip => if not game.is_editing { playback.skip() }
    :help => show_help(true)
  }
}
