// What the player is doing now.
import router
import widgets/toasts
import ./draft
import ./playback
import ./progress
import ./rules/aiming { Handle, dragged, handle_at }
import ./rules/chase
import ./rules/geometry { Vector }
import ./rules/homemade { BadLink, parse_homemade }
import ./rules/layout { Layout }
import ./rules/link { parse_throw }
import ./rules/replay { Replay }
import ./rules/spot { Spot, parse_spot }
import ./rules/stick { Throw }
import ./rules/tour
import ./rules/venue { Venue }
import ./words { describe_bad_link }

const opening_throw = Throw { x: 450, y: 240 }

// `before` is the throw to go back to if the drag is interrupted.
data Drag { pointer: Int, handle: Handle, before: Throw }

// How the page opens.
data Arrival { venue: Venue, throw: Throw, refused: BadLink? = none }

var arrival = read_address()
pub var venue = @arrival.venue
pub live level = @venue.level()
pub live garden = @level?.garden else draft.layout.garden()
pub live weed_count = @garden.count_of(:weed)
pub var throw = @arrival.throw
var drag: Drag? = none

// In the draft, the player is either editing or throwing.
pub var is_editing = @arrival.venue is :draft
tested claim if @is_editing { @venue is :draft and not playback.is_watching }

// The scorecard counts the open garden's weeds, so another garden's replay must never be left over.
tested claim if playback.replay is some(replay) {
  replay.garden_id == @level?.id and replay.chase.garden == @garden
}

// What would happen if the stick were thrown now.
pub live forecast = chase.run(@garden, @throw)

// A link that's refused counts for nothing, so its throw isn't lined up either.
fn read_address() -> Arrival {
  linked = linked_venue() catch problem {
    return Arrival { venue: first_unsolved(), throw: opening_throw, refused: problem }
  }

  lined_up = parse_throw(router.query("throw") else "") else opening_throw
  Arrival { venue: linked else first_unsolved(), throw: lined_up }
}

fn linked_venue() -> Venue? {
  if router.query("homemade") is some(code) { return :homemade(parse_homemade(code)) }
  id = try router.query("garden")
  if id == "draft" { :draft } else { :given(try parse_spot(id)) }
}

fn first_unsolved() -> Venue {
  for stop in 1..=9 {
    if progress.records.bones_in(tour.level_at(stop).id) == 0 { return :given(:tour(stop)) }
  }

  :given(:tour(1))
}

task report_refused_link {
  if @arrival.refused is some(problem) {
    toasts.show(describe_bad_link(problem), kind: :error, duration: 0s)
  }
}

pub fn visit(spot: Spot) { enter(:given(spot)) }

pub fn open_draft() {
  enter(:draft)
  set_editing(true)
}

pub fn set_editing(is_on: Bool) {
  if is_on { aim(@throw) }
  @is_editing = is_on
}

// The address names the garden, so that a reload stays in it. A homemade one is only reached by its
// link, which is then the address already.
fn enter(next: Venue) {
  if next == @venue { return }
  @venue = next
  @is_editing = false
  aim(opening_throw)
  playback.forget()
  router.replace("?garden={@level?.id else "draft"}")
}

pub fn edit_copy() {
  draft.start_from(Layout.copy_of(@garden) catch _ { panic("a garden's copy breaks a limit") })
  open_draft()
}

pub fn visit_next() {
  if @venue is :given(:tour(stop)) and stop < 9 { visit(:tour(stop + 1)) } else { visit_wild() }
}

// This never picks the garden that's open.
pub fn visit_wild() {
  current = if @venue is :given(:wild(seed)) { seed } else { 1 }
  visit(:wild((current + Random.below(998)) % 999 + 1))
}

// A change from the controls or the keyboard ends any drag, so that the two don't fight.
pub fn aim(throw: Throw) {
  @drag = none
  @throw = throw
  playback.look_away()
}

pub fn mirror_aim() { aim(@throw.mirrored()) }

pub fn throw_stick() {
  @drag = none
  @is_editing = false
  playback.start(
    if @level is some(level) { Replay(level, @throw) } else { Replay.in_draft(@garden, @throw) }
  )
}

pub fn start_drag(pointer: Int, place: Vector, reach: F64) {
  if @drag is some(drag) and drag.pointer != pointer { return }
  @drag = Drag { pointer, handle: handle_at(@throw, place, reach), before: @throw }
  move_drag(pointer, place)
}

pub fn move_drag(pointer: Int, place: Vector) {
  if @drag is some(drag) and drag.pointer == pointer {
    @throw = dragged(@throw, drag.handle, place)
    playback.look_away()
  }
}

pub fn end_drag(pointer: Int) {
  if @drag?.pointer == pointer { @drag = none }
}

pub fn cancel_drag(pointer: Int) {
  if @drag is some(drag) and drag.pointer == pointer { aim(drag.before) }
}
