// Saving the draft, and following what other tabs save.
import storage
import widgets/toasts
import ./draft
import ./rules/draft as rules { Draft, parse_draft }
import ./rules/layout { Layout }
import ./saving

const replaced = "Another tab saved the draft, so this tab's unsaved changes were replaced."

live saved = storage.slot("draft", "", on.outside_change: hear_change())
live saver = saving.saver("draft", "", @saved)

// This tab's draft, which is the saved one unless it has changes that couldn't be saved.
var code = @saved.value
pub var is_unsaved = false
tested claim @is_unsaved == (@code != @saved.value)

pub fn load() -> Draft { parse_draft(@code) else Draft.unwon(Layout.empty()) }

pub fn save(next: Draft) {
  @code = next.code()
  @saver.save(@code)
  @is_unsaved = @code != @saved.value
}

// A tab that has been asleep may not have heard what another has done to the draft.
pub fn catch_up() { @saved.read_again() }

fn hear_change() {
  if @saver.is_saving { return }

  // Unsaved changes give way to any save, but not to a storage that's been cleared to make room.
  gives_way = if @is_unsaved { @saved.found is not none } else { @code != @saved.value }
  if gives_way { follow_other_tab() }
  @is_unsaved = @code != @saved.value
}

fn follow_other_tab() {
  // The player is probably in the other tab, so this waits to be read.
  if @is_unsaved and @code != @saved.value { toasts.show(replaced, kind: :warning, duration: 0s) }
  @code = @saved.value
  draft.start_over()
}
