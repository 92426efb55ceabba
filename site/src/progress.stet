// The player's records, which the browser keeps.
import storage
import ./rules/records { Best, Records }
import ./rules/replay { Replay }

live saved = storage.slot("records", Records {})
pub live records = @saved.value

pub fn record(replay: Replay) {
  tally = replay.tally_at(replay.chase.last_tick())
  best = Best { score: tally.score(), bones: tally.bones(replay.chase.garden.count_of(:weed)) }
  @saved.change(records => records.add(replay.garden_id, best))
}
