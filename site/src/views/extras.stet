// Help with a garden, and a link to it for a friend.
import browser
import icons { Icon }
import widgets/toasts
import ../aim
import ../game
import ../rules/link { write_throw }
import ../rules/stick { Throw }
import ../words { describe_curve }

// The first press gives away the height and the curve, and the second sets up the whole throw.
pub view Hint(answer: Throw) {
  var is_told = false

  if @is_told {
    <p class="hint">
      "Try a {answer.style.name}. Curve: {describe_curve(answer.curve).lower_ascii()}."
    </p>
  }
  <button
    class="small ghost"
    on.click={if @is_told { aim.line_up(answer) } else { @is_told = true }}
  >
    <Icon name={icons.lightbulb}/>
    if @is_told { "Aim for me" } else { "Hint" }
  </button>
}

pub action copy_link(query: Text, notice: Text) {
  skip if running

  if await Clipboard.write("{window.origin}{window.location.pathname}?{query}") {
    toasts.show(notice, kind: :success)
  } else {
    toasts.show("This browser wouldn't copy the link.", kind: :error)
  }
}

fn share() {
  copy_link(
    "{game.venue.query()}&throw={write_throw(aim.throw)}",
    "Copied a link to this garden, with your throw lined up.",
  )
}

pub view Share() {
  <button class="small ghost" on.click={share()}><Icon name={icons.link}/>"Share"</button>
}
