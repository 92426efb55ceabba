// Where the player is, and whether they're editing or throwing.
import ./address
import ./aim
import ./draft
import ./playback
import ./rules/aiming { opening_throw }
import ./rules/chase
import ./rules/layout { Layout }
import ./rules/replay { Replay }
import ./rules/spot { Spot }
import ./rules/venue { Venue }

pub var venue = address.arrival.venue
pub live level = @venue.level()
pub live garden = @level?.garden else draft.layout.garden()
pub live weed_count = @garden.count_of(:weed)

// In the draft, the player is either editing or throwing.
pub var is_editing = address.arrival.venue is :draft
tested claim if @is_editing { @venue is :draft and not playback.is_watching }

// The scorecard counts the open garden's weeds, so another garden's replay must never be left over.
tested claim if playback.replay is some(replay) {
  replay.garden_id == @level?.id and replay.chase.garden == @garden
}

// What would happen if the stick were thrown now.
pub live forecast = chase.run(@garden, aim.throw)

pub fn visit(spot: Spot) { enter(:given(spot)) }

pub fn open_draft() {
  enter(:draft)
  set_editing(true)
}

pub fn set_editing(is_on: Bool) {
  if is_on {
    aim.let_go()
    playback.look_away()
  }

  @is_editing = is_on
}

fn enter(next: Venue) {
  if next == @venue { return }
  @venue = next
  @is_editing = false
  aim.line_up(opening_throw)
  playback.forget()
  address.name_garden(@level)
}

pub fn edit_copy() {
  draft.start_from(Layout.copy_of(@garden) catch _ { panic("a garden's copy breaks a limit") })
  open_draft()
}

pub fn visit_next() {
  if @venue is :given(:tour(stop)) and stop < 9 { visit(:tour(stop + 1)) } else { visit_wild() }
}

// This never picks the garden that's open.
pub fn visit_wild() {
  current = if @venue is :given(:wild(seed)) { seed } else { 1 }
  visit(:wild((current + Random.below(998)) % 999 + 1))
}

pub fn throw_stick() {
  aim.let_go()
  @is_editing = false
  throw = aim.throw
  playback.start(
    if @level is some(level) { Replay(level, throw) } else { Replay.in_draft(@garden, throw) }
  )
}
