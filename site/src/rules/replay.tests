import ./tour

fn first_fetch() -> Replay { Replay(tour.level_at(1), Throw { x: 680, y: 200 }) }

test "each event happens once, however the replay is cut into frames" {
  step = each(1, 7, 1000)
  replay = first_fetch()
  var events = List<Event>()
  for from in 0..replay.chase.last_tick() by step {
    events.extend(replay.events_between(from, min(from + step, replay.chase.last_tick())))
  }

  expect events.count(event => event == :trampled(:weed)) == 3
  expect events.count(event => event == :caught) == 1
  expect events.last() == :ended(:home)
}

test "a stick that's caught makes no more marks" {
  replay = Replay(tour.level_at(1), Throw { x: 450, y: 400, style: :skim })
  expect replay.bounces().map(mark => mark.tick) == [80]
}

test "between two ticks the dog is between two places" {
  replay = first_fetch()
  frames = replay.chase.frames
  expect replay.frame_at(10.5).dog.distance_to((frames[10].dog + frames[11].dog) / 2.0) < 0.001
  expect replay.frame_at(F64(replay.chase.last_tick())) == replay.chase.last_frame()
}

test "a replay is of its own garden and throw, and earns what he did there" {
  throw = Throw { x: 550, y: 120, curve: 3, style: :lob }
  replay = Replay(tour.level_at(7), throw)
  expect replay.garden_id == "7" and replay.throw == throw
  expect replay.earnings() == Best { score: 100, bones: 0 }
  expect first_fetch().earnings() == Best { score: 500, bones: 3 }
}

test "a playhead is at the last tick that it has reached, and never outside the chase" {
  replay = first_fetch()
  expect [-3.0, 0.0, 10.0, 10.9].map(playhead => replay.tick_at(playhead)) == [0, 0, 10, 10]
  expect replay.tick_at(5000) == replay.chase.last_tick()
}

test "a throw's events come at their ticks, and tell a tulip from a weed" {
  replay = Replay(tour.level_at(4), Throw { x: 340, y: 230, curve: 9, style: :lob })
  expect replay.events_between(0, 1) == [:thrown]
  expect replay.events_between(159, 160).has(:bounced)
  events = replay.events_between(0, replay.chase.last_tick())
  expect events.count(event => event == :trampled(:tulip)) == 1
  expect events.count(event => event == :trampled(:weed)) == 5
}
