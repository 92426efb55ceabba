// Help with a garden, and a link to it for a friend.
import browser
import icons { Icon }
import widgets/toasts
import ../game
import ../rules/link { write_throw }
import ../words { describe_curve }

// The first press gives away the height and the curve, and the second sets up the whole throw.
pub view Hint() {
  var is_told = false
  live answer = game.level.answer

  if @is_told {
    <p class="hint">
      "Try a {@answer.style.name}. Curve: {describe_curve(@answer.curve).lower_ascii()}."
    </p>
  }
  <button class="small ghost" on.click={if @is_told { game.aim(@answer) } else { @is_told = true }}>
    <Icon name={icons.lightbulb}/>
    if @is_told { "Aim for me" } else { "Hint" }
  </button>
}

action copy_link() {
  skip if running

  page = "{window.origin}{window.location.pathname}"
  address = "{page}?{game.venue.query()}&throw={write_throw(game.throw)}"
  if await Clipboard.write(address) {
    toasts.show("Copied a link to this garden, with your throw lined up.", kind: :success)
  } else {
    toasts.show("This browser wouldn't copy the link.", kind: :error)
  }
}

pub view Share() {
  <button class="small ghost" on.click={copy_link()}><Icon name={icons.link}/>"Share"</button>
}
