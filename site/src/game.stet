// What the player is doing now.
import router
import ./playback
import ./progress
import ./rules/aiming { Handle, dragged, handle_at }
import ./rules/chase
import ./rules/geometry { Vector }
import ./rules/link { parse_throw }
import ./rules/replay { Replay }
import ./rules/spot { Spot, parse_spot }
import ./rules/stick { Throw }
import ./rules/tour

const opening_throw = Throw { x: 450, y: 240 }

// `before` is the throw to go back to if the drag is interrupted.
data Drag { pointer: Int, handle: Handle, before: Throw }

pub var spot = first_spot()
pub live level = @spot.level()
pub live weed_count = @level.garden.count_of(:weed)
pub var throw = parse_throw(router.query("throw") else "") else opening_throw
var drag: Drag? = none

// The scorecard counts the open garden's weeds, so another garden's replay must never be left over.
tested claim if playback.replay is some(replay) {
  replay.garden_id == @level.id and replay.chase.garden == @level.garden
}

// What would happen if the stick were thrown now.
pub live forecast = chase.run(@level.garden, @throw)

fn first_spot() -> Spot {
  if parse_spot(router.query("garden") else "") is some(spot) { return spot }
  for stop in 1..=9 {
    if progress.records.bones_in(tour.level_at(stop).id) == 0 { return :tour(stop) }
  }

  :tour(1)
}

// The address names the garden, so that a reload stays in it.
pub fn visit(spot: Spot) {
  if spot == @spot { return }
  @spot = spot
  aim(opening_throw)
  playback.forget()
  router.replace("?garden={@level.id}")
}

pub fn visit_next() {
  if @spot is :tour(stop) and stop < 9 { visit(:tour(stop + 1)) } else { visit_wild() }
}

// This never picks the garden that's open.
pub fn visit_wild() {
  current = if @spot is :wild(seed) { seed } else { 1 }
  visit(:wild((current + Random.below(998)) % 999 + 1))
}

// A change from the controls or the keyboard ends any drag, so that the two don't fight.
pub fn aim(throw: Throw) {
  @drag = none
  @throw = throw
  playback.look_away()
}

pub fn throw_stick() {
  @drag = none
  playback.start(Replay(@level, @throw))
}

pub fn start_drag(pointer: Int, place: Vector, reach: F64) {
  if @drag is some(drag) and drag.pointer != pointer { return }
  @drag = Drag { pointer, handle: handle_at(@throw, place, reach), before: @throw }
  move_drag(pointer, place)
}

pub fn move_drag(pointer: Int, place: Vector) {
  if @drag is some(drag) and drag.pointer == pointer {
    @throw = dragged(@throw, drag.handle, place)
    playback.look_away()
  }
}

pub fn end_drag(pointer: Int) {
  if @drag?.pointer == pointer { @drag = none }
}

pub fn cancel_drag(pointer: Int) {
  if @drag is some(drag) and drag.pointer == pointer { aim(drag.before) }
}
