// The pictures that the canvas shows: lining up a throw, watching one, and editing the draft.
import browser
import ../rules/chase { Chase }
import ../rules/garden { porch }
import ../rules/replay { Replay }
import ../rules/stick { Throw, ticks_per_second }
import ./aim
import ./brush { Pen }
import ./dog { draw_dog }
import ./plan
import ./plants
import ./pose { Pose, next_pose }
import ./props
import ./pulls
import ./scenery { draw_hedges }

// The last throw's route is shown as far as the tick `watched`.
pub fn draw_aiming(
  pen: Pen,
  throw: Throw,
  forecast: Chase,
  last: Replay?,
  watched: Size,
  seconds: F64,
) {
  pulls.draw_blind_spots(pen, forecast.garden, porch)
  if last is some(replay) {
    aim.draw_last_try(pen, replay.chase.frames[..watched + 1], replay.throw.aim())
  }

  aim.draw_paw_prints(pen, forecast)
  draw_hedges(pen, forecast.garden)
  for plant in forecast.garden.plants { plants.draw_standing(pen, plant, seconds) }
  aim.draw_flight(pen, forecast.flight)
  props.draw_thrower(pen, 0, true)

  (frame, pose) = (forecast.waiting_frame(), eager_pose(forecast))
  draw_dog(pen, frame, pose, seconds)
  pulls.draw_thoughts(pen, frame, pose)
  aim.draw_handles(pen, throw, seconds)
}

// The target can't be dragged here, so it has no handles.
pub fn draw_editing(pen: Pen, forecast: Chase, seconds: F64) {
  pulls.draw_blind_spots(pen, forecast.garden, porch)
  plan.draw_whole_route(pen, forecast)
  draw_hedges(pen, forecast.garden)
  props.draw_thrower(pen, 0, true)
  draw_dog(pen, forecast.waiting_frame(), eager_pose(forecast), seconds)
  for plant in forecast.garden.plants { plants.draw_standing(pen, plant, seconds) }
  aim.draw_flight(pen, forecast.flight)
}

// While he waits, he turns the way that he's about to be pulled.
fn eager_pose(forecast: Chase) -> Pose {
  frame = forecast.frames[min(10, forecast.last_tick())]
  var pose = Pose {}
  for _ in 0..8 { pose = next_pose(pose, frame) }
  Pose { ..pose, stride: 0 }
}

pub fn draw_replay(pen: Pen, replay: Replay, poses: [Pose], playhead: F64, seconds: F64) {
  tick = replay.tick_at(playhead)
  frame = replay.frame_at(playhead)
  pulls.draw_blind_spots(pen, replay.chase.garden, frame.dog)
  pulls.draw_route(pen, replay.chase, poses, tick)
  draw_marks(pen, replay, playhead)
  draw_hedges(pen, replay.chase.garden)
  draw_plants(pen, replay, tick, seconds)
  props.draw_thrower(pen, min(playhead / 6.0, 1.0), false)
  if not frame.is_home() { pulls.draw_sight_lines(pen, frame, poses[tick]) }
  draw_dog(pen, frame, poses[tick], seconds)
  if not frame.is_home() { pulls.draw_thoughts(pen, frame, poses[tick]) }
  if not frame.has_stick {
    flight = replay.chase.flight
    spin = min(playhead, F64(flight.path.size)) * 0.2
    props.draw_flying_stick(pen, flight.stick_at(tick), spin)
  }

  // A burst would hang in the air once the replay has stopped.
  if tick == replay.chase.last_tick() { return }
  for trample in replay.tally_at(tick).trampled {
    plants.draw_burst(pen, trample.plant, (playhead - F64(trample.tick)) / F64(ticks_per_second))
  }
}

fn draw_marks(pen: Pen, replay: Replay, playhead: F64) {
  for mark in replay.bounces() {
    age = (playhead - F64(mark.tick)) / F64(ticks_per_second)
    if age >= 0.0 { props.draw_mark(pen, mark.place, age) }
  }
}

fn draw_plants(pen: Pen, replay: Replay, tick: Int, seconds: F64) {
  trampled = replay.tally_at(tick).trampled
  for trample in trampled { plants.draw_flattened(pen, trample.plant) }
  for index, plant in replay.chase.garden.plants {
    if not trampled.any(trample => trample.index == index) {
      plants.draw_standing(pen, plant, seconds)
    }
  }
}
