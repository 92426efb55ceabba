// A throw that has been made, with all that's needed to watch it again.
import ./chase { Chase, Ending, Frame }
import ./garden { Garden, Species }
import ./level { Level }
import ./records { Best }
import ./score { Tally, Trample, final_tally, trampled_by }
import ./stick { Mark, Throw }

// A throw in the draft has no `garden_id`, and so no record to go into.
pub type Replay {
  pub readonly garden_id: Text?,
  pub readonly throw: Throw,
  pub readonly chase: Chase,
  pub readonly tramples: List<Trample>,
}
  // The chase that's shown is the whole of the one that follows from the throw.
  claim identical(@chase, chase.run(@chase.garden, @throw))
  // The list that's drawn and scored is that of the chase that's shown.
  claim identical(@tramples, trampled_by(@chase))

pub fn Replay.new(level: Level, throw: Throw) -> Replay {
  claim result.garden_id == level.id and identical(result.chase.garden, level.garden)
  claim result.throw == throw

  Replay { ..Replay.in_draft(level.garden, throw), garden_id: level.id }
}

pub fn Replay.in_draft(garden: Garden, throw: Throw) -> Replay {
  claim result.garden_id is none and identical(result.chase.garden, garden)
  claim result.throw == throw

  run = chase.run(garden, throw)
  Replay { garden_id: none, throw, tramples: trampled_by(run), chase: run }
}

// A playhead counts ticks, and may be between two of them.
pub fn Replay.tick_at(self, playhead: F64) -> Size {
  playhead.floor().to_int_clamped(0, @chase.last_tick())
}

// Between two ticks the dog is part way through his step, which keeps slow motion smooth.
pub fn Replay.frame_at(self, playhead: F64) -> Frame {
  spec shown = @chase.frames[@tick_at(playhead)]
  claim identical(result, Frame { ..shown, dog: result.dog })

  tick = @tick_at(playhead)
  (frame, next) = (@chase.frames[tick], @chase.frames[@tick_at(playhead + 1.0)])
  Frame { ..frame, dog: frame.dog + (next.dog - frame.dog) * (playhead - F64(tick)) }
}

pub fn Replay.tally_at(self, tick: Int) -> Tally {
  claim identical(result.trampled, @tramples.filter(trample => trample.tick <= tick))
  claim result.is_home == (tick >= @chase.last_tick() and @chase.ending() == :home)

  score.tally_at(@chase, @tramples, tick)
}

// What the throw earns, which goes into the records.
pub fn Replay.earnings(self) -> Best {
  spec end = final_tally(@chase)
  claim result.score == end.score() and result.bones == end.bones(@chase.garden.count_of(:weed))

  tally = @tally_at(@chase.last_tick())
  Best { score: tally.score(), bones: tally.bones(@chase.garden.count_of(:weed)) }
}

// The marks that the stick made before he caught it.
pub fn Replay.bounces(self) -> List<Mark> {
  caught = @caught_at() else @chase.last_tick()
  @chase.flight.marks.filter(mark => 0 < mark.tick <= caught)
}

fn Replay.caught_at(self) -> Int? { @chase.frames.find_where(frame => frame.has_stick) }

pub type Event = thrown | bounced | trampled(Species) | caught | ended(Ending)

// What happens after the tick `from`, up to and including the tick `to`.
pub fn Replay.events_between(self, from: Int, to: Int) -> List<Event> {
  var events: List<(Int, Event)> = [(1, :thrown)]
  for mark in @bounces() { events.push((mark.tick, :bounced)) }
  for trample in @tramples {
    events.push((trample.tick, :trampled(trample.plant.species)))
  }

  if @caught_at() is some(tick) { events.push((tick, :caught)) }
  events.push((@chase.last_tick(), :ended(@chase.ending())))
  events.filter(((tick, _)) => from < tick <= to).map(((_, event)) => event)
}

// A throw that's played earns the bones that it did when it was tried out as a hint.
pub proof fn earns_what_was_promised(level: Level, throw: Throw) {
  claim Replay(level, throw).earnings().bones == level.bones_for(throw)
}
