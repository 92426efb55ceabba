// A throw that has been made, with all that's needed to watch it again.
import ./chase { Chase, Ending, Frame }
import ./garden { Species }
import ./level { Level }
import ./score { Tally, Trample, trampled_by }
import ./stick { Mark, Throw }

pub type Replay {
  pub readonly garden_id: Text,
  pub readonly throw: Throw,
  pub readonly chase: Chase,
  pub readonly tramples: List<Trample>,
}
  // The list that's drawn and scored is that of the chase that's shown.
  claim identical(@tramples, trampled_by(@chase))

pub fn Replay.new(level: Level, throw: Throw) -> Replay {
  run = chase.run(level.garden, throw)
  Replay { garden_id: level.id, throw, tramples: trampled_by(run), chase: run }
}

// A playhead counts ticks, and may be between two of them.
pub fn Replay.tick_at(self, playhead: F64) -> Size {
  playhead.floor().to_int_clamped(0, @chase.last_tick())
}

// Between two ticks the dog is part way through his step, which keeps slow motion smooth.
pub fn Replay.frame_at(self, playhead: F64) -> Frame {
  tick = @tick_at(playhead)
  (frame, next) = (@chase.frames[tick], @chase.frames[@tick_at(playhead + 1.0)])
  Frame { ..frame, dog: frame.dog + (next.dog - frame.dog) * (playhead - F64(tick)) }
}

pub fn Replay.tally_at(self, tick: Int) -> Tally { score.tally_at(@chase, @tramples, tick) }

// The marks that the stick made before he caught it.
pub fn Replay.bounces(self) -> List<Mark> {
  caught = @caught_at() else @chase.last_tick()
  @chase.flight.marks.filter(mark => 0 < mark.tick <= caught)
}

fn Replay.caught_at(self) -> Int? { @chase.frames.find_where(frame => frame.has_stick) }

pub type Event = thrown | bounced | trampled(Species) | caught | ended(Ending)

// What happens after the tick `from`, up to and including the tick `to`.
pub fn Replay.events_between(self, from: Int, to: Int) -> List<Event> {
  var events: List<(Int, Event)> = [(1, :thrown)]
  for mark in @bounces() { events.push((mark.tick, :bounced)) }
  for trample in @tramples {
    events.push((trample.tick, :trampled(trample.plant.species)))
  }

  if @caught_at() is some(tick) { events.push((tick, :caught)) }
  events.push((@chase.last_tick(), :ended(@chase.ending())))
  events.filter(((tick, _)) => from < tick <= to).map(((_, event)) => event)
}
