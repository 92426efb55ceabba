// The panel that introduces the draft.
import icons { Icon }
import ../draft
import ../editor
import ../game
import ../rules/layout { Layout }
import ../saved_draft
import ./extras

fn share() {
  if draft.current is :won(made) {
    extras.copy_link(
      "homemade={made.code()}",
      "Copied a link to your garden. It keeps your throw secret.",
    )
  }
}

pub view DraftBrief() {
  <section class="brief">
    <header>
      <h2>"Your Garden"</h2>
      <div class="segmented" role="group" aria-label="Editing or throwing">
        <button aria-pressed={game.is_editing} on.click={game.set_editing(true)}>"Edit"</button>
        <button aria-pressed={not game.is_editing} on.click={game.set_editing(false)}>"Try"</button>
      </div>
    </header>
    <p id="lock" role="status">
      if draft.current is :won(_) {
        "You've won it, so you can share it. Your latest winning throw is its hint."
      } else {
        "Share is locked until you earn three bones in exactly this layout."
      }
    </p>
    <footer>
      <button class="small ghost" disabled={not draft.can_undo} on.click={draft.undo()}>
        <Icon name={icons.undo_2}/>"Undo"
      </button>
      <button class="small ghost" disabled={not draft.can_redo} on.click={draft.redo()}>
        <Icon name={icons.redo_2}/>"Redo"
      </button>
      <button class="small ghost" on.click={draft.change_to(Layout.empty())}>"Clear"</button>
      <button class="small ghost" on.click={editor.flip()}>"Flip"</button>
      <button
        class="small ghost share"
        disabled={draft.current is not :won(_)}
        aria-describedby="lock"
        on.click={share()}
      >
        <Icon name={if draft.current is :won(_) { icons.link } else { icons.lock }}/>"Share"
      </button>
    </footer>
    if draft.warns_of_lost_win {
      <p class="alert warning" role="alert">
        "The chase goes differently this way round, and the mirrored hint doesn't earn three bones. Win it again to share it, or Undo."
      </p>
    }
    if saved_draft.is_unsaved {
      <p class="danger" role="alert">
        "Your draft couldn't be saved, so a reload would lose your changes."
      </p>
    }
  </section>
}
