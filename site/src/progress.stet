// The player's records, which the browser keeps.
import storage
import ./rules/records { Records }
import ./rules/replay { Replay }

live saved = storage.slot("records", Records {})
pub live records = @saved.value

pub fn record(replay: Replay) {
  garden_id = replay.garden_id else return
  best = replay.earnings()
  @saved.change(records => records.add(garden_id, best))
}
