import random
import ./geometry { Line, at }
import ./heads { Head, Look }
import ./stick { Style }
import ./tour { Stop }
import ./wild

const lawn = Garden {}
const walled = Garden { hedges: [Line { from: at(380, 340), to: at(520, 340) }] }

fn is_pulled(frame: Frame) -> Bool { Head.all.any(head => frame.looks.of(head) is :sees(_)) }

test "on an open lawn he always brings the stick back" (throw: Throw) {
  expect run(lawn, throw).ending() == :home
}

test "Dash and Hunch agree about a straight throw, so he runs at twice the speed of one" {
  chase = run(lawn, Throw { x: 450, y: 100, style: :toss })
  expect chase.frames[60].looks.snuffle == :no_cue
  expect chase.frames[61].dog.distance_to(chase.frames[60].dog + at(0, -2.5)) < 0.001
}

test "on a curved throw he runs between the stick's line and the straight one" {
  chase = run(lawn, Throw { x: 450, y: 140, curve: 8, style: :lob })
  expect 480.0 < chase.frames[80].dog.x < chase.flight.stick_at(80).place.x
}

test "a hedge that blinds Hunch lets Dash drag him wider" {
  throw = Throw { x: 450, y: 140, curve: 8, style: :lob }
  (open, hedged) = (run(lawn, throw).frames[60], run(walled, throw).frames[60])
  expect hedged.looks.hunch is :blocked(_)
  expect (hedged.dog - porch).angle() > (open.dog - porch).angle() + 0.3
}

test "he's lost when a hedge hides every cue" {
  chase = run(walled, Throw { x: 450, y: 220, style: :toss })
  expect chase.ending() == :lost
  expect not is_pulled(chase.last_frame())
}

test "he's stranded when a hedge lies square across the way home" {
  chase = run(walled, Throw { x: 350, y: 150, curve: -3, style: :lob })
  expect chase.ending() == :stranded
  expect chase.last_frame().dog.y < 340.0
}

test "Snuffle takes him back over the first bounce on the way home" {
  chase = run(lawn, Throw { x: 250, y: 300, curve: 8, style: :toss })
  bounce = chase.flight.marks[1].place
  expect chase.frames.any(frame => frame.has_stick and frame.dog.distance_to(bounce) <= 30.0)
}

test "a stick that's dropped at his feet has to land before he takes it" {
  chase = run(lawn, Throw { x: 450, y: 540, style: :lob })
  expect chase.last_tick() == 160 and chase.ending() == :home
}

test "he stands still while no head pulls, and never outruns the pull" (throw: Throw) {
  frames = run(walled, throw).frames
  for tick in 1..frames.size {
    moved = frames[tick].dog.distance_to(frames[tick - 1].dog)

    // Sliding round the end of a hedge can stretch a step by a quarter of a percent.
    expect moved <= frames[tick - 1].step().length() * 1.003 + 0.002
    if not is_pulled(frames[tick - 1]) { expect moved == 0.0 }
  }
}

test "waiting under a high lob isn't giving up" {
  expect run(lawn, Throw { x: 130, y: 99, curve: 6, style: :lob }).ending() == :home
}

test "Snuffle takes the marks in order going out, and in reverse coming back" {
  chase = run(lawn, Throw { x: 720, y: 400, curve: 6, style: :skim })
  var order = List<Int>()
  for frame in chase.frames {
    :sees(cue) = frame.looks.snuffle else continue
    index = chase.flight.marks.find_where(mark => mark.place == cue) else panic("not a mark")
    if order.last() != index { order.push(index) }
  }

  // He takes the stick from beside the third and fourth marks, and mark 0 is the porch.
  expect order == [1, 2, 3, 2, 1, 0]
}

test "he waits under a lob until it has come down to 20 cm" {
  chase = run(lawn, Throw { x: 726, y: 201, curve: 5, style: :lob })
  bite = chase.frames.find_where(frame => frame.has_stick) else panic("he never took it")
  (above, low) = (chase.flight.stick_at(bite - 1), chase.flight.stick_at(bite))
  expect above.place.distance_to(chase.frames[bite - 1].dog) <= 30.0
  expect above.height > 20.0 and low.height <= 20.0
}

test "creeping along a hedge at under 20 cm a second isn't getting nowhere" {
  chase = run(tour.level_at(4).garden, Throw { x: 474, y: 91, curve: 9, style: :lob })
  expect chase.ending() == :home and chase.last_tick() == 882
}

// Whether he'd be home within 30 seconds if he never gave up.
fn would_get_home(chase: Chase) -> Bool {
  var frame = chase.last_frame(), trail = copy chase.trail
  for tick in chase.frames.size..=30 * 60 {
    if frame.is_home() { break }
    frame = next_frame(chase.garden, chase.flight, tick, frame, edit trail)
  }

  frame.is_home()
}

test "fewer than 1 throw in 1,000 ends with him giving up when he'd have got back" {
  set_time_limit(120s)
  var rng = random.new(1), cut_short = 0
  for stop in 4..=9 {
    garden = tour.level_at(stop).garden
    for _ in 0..2000 {
      (x, y, curve) = (rng.between(40, 860), rng.between(56, 540), rng.between(-10, 10))
      chase = run(garden, Throw { x, y, curve, style: Style.all[rng.below(3)] })
      if chase.ending() != :home and would_get_home(chase) { cut_short += 1 }
    }
  }

  expect cut_short < 6 * 2000 / 1000
}

test "a tug of war that keeps him running to and fro ends after 30 seconds" {
  chase = run(wild.level_from(1).garden, Throw { x: 624, y: 59, curve: 10, style: :skim })
  expect chase.ending() == :out_of_time and chase.last_tick() == 30 * 60
}

test "he can run out of time without ever taking the stick" {
  hedges = [435.0, 465.0].map(x => Line { from: at(x, 340), to: at(x, 140) })
  chase = run(Garden { hedges }, Throw { x: 440, y: 110, curve: -7, style: :skim })
  expect chase.ending() == :out_of_time and not chase.last_frame().has_stick
}

// What Snuffle should do at a tick, worked out from the dog's route alone and with no trail.
fn plain_snuffle_look(chase: Chase, tick: Size) -> Look {
  (frames, dog) = (chase.frames[..tick + 1], chase.frames[tick].dog)
  bite = frames.find_where(frame => frame.has_stick)
  made = chase.flight.marks.filter(mark => mark.tick <= (bite else tick))
  marks = if bite is none { made.filter(mark => mark.tick > 0) } else { made.reversed() }
  were_visited = marks.map(mark => {
    frames[(bite else mark.tick)..].any(frame => frame.dog.distance_to(mark.place) <= 30.0)
  })

  var hidden: Look = :no_cue
  for index, mark in marks {
    if were_visited[index..].has(true) { continue }
    if not chase.garden.blocks_view(dog, mark.place) { return :sees(mark.place) }
    if hidden is :no_cue { hidden = :blocked(mark.place) }
  }

  hidden
}

test "Snuffle wants the first mark in view beyond the furthest that he has visited" (
  stop: Stop,
  throw: Throw,
) {
  chase = run(tour.level_at(stop).garden, throw)
  for tick, frame in chase.frames {
    expect frame.looks.snuffle == plain_snuffle_look(chase, tick)
  }
}
