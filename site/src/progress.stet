// The player's records, which the browser keeps.
import storage
import ./rules/records { Records }
import ./rules/replay { Replay }
import ./saving

live saved = storage.slot("records", Records {})
live saver = saving.saver("records", Records {}, @saved)
var unsaved = Records {}
pub live records = @saved.value.merged_with(@unsaved)

var is_dismissed = false
pub live shows_notice = @records != @saved.value and not @is_dismissed

pub fn dismiss_notice() { @is_dismissed = true }

// A throw in the draft earns nothing, but it's still a chance to save the earlier ones.
pub fn record(replay: Replay) {
  @saved.read_again()
  var next = copy @records
  if replay.garden_id is some(id) { next.add(id, replay.earnings()) }
  if next != @saved.value { @saver.save(next) }
  @unsaved = if next == @saved.value { Records {} } else { next }
  @is_dismissed = false
}
