// The page's address, which says where it opens and with what throw lined up.
import router
import widgets/toasts
import ./progress
import ./rules/aiming { opening_throw }
import ./rules/homemade { BadLink, parse_homemade }
import ./rules/level { Level }
import ./rules/link { parse_throw }
import ./rules/spot { parse_spot }
import ./rules/stick { Throw }
import ./rules/tour
import ./rules/venue { Venue }
import ./words { describe_bad_link }

pub data Arrival { venue: Venue, throw: Throw, refused: BadLink? = none }

// The address is only read once, as the page opens.
pub var arrival = read_address()

task report_refused_link {
  if @arrival.refused is some(problem) {
    toasts.show(describe_bad_link(problem), kind: :error, duration: 0s)
  }
}

// The address names the garden, so that a reload stays in it. The draft has no level. A homemade
// garden is only reached by its link, which is then the address already.
pub fn name_garden(open: Level?) { router.replace("?garden={open?.id else "draft"}") }

// A link that's refused counts for nothing, so its throw isn't lined up either.
fn read_address() -> Arrival {
  linked = linked_venue() catch problem {
    return Arrival { venue: first_unsolved(), throw: opening_throw, refused: problem }
  }

  lined_up = parse_throw(router.query("throw") else "") else opening_throw
  Arrival { venue: linked else first_unsolved(), throw: lined_up }
}

fn linked_venue() -> Venue? {
  if router.query("homemade") is some(code) { return :homemade(parse_homemade(code)) }
  id = try router.query("garden")
  if id == "draft" { :draft } else { :given(try parse_spot(id)) }
}

fn first_unsolved() -> Venue {
  for stop in 1..=9 {
    if progress.records.bones_in(tour.level_at(stop).id) == 0 { return :given(:tour(stop)) }
  }

  :given(:tour(1))
}
