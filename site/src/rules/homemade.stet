// A garden that a player has made and won. Nothing else can be shared or opened.
import ./layout { Layout }
import ./level { Level, bones_in }
import ./limits { Limit }
import ./spot { Spot }
import ./spelling { parse_hint, parse_pieces, write_hint, write_pieces }
import ./stick { Throw }

pub type Homemade { pub readonly layout: Layout, pub readonly hint: Throw }
  claim bones_in(@layout.garden(), @hint) == 3

pub fn Homemade.of(layout: Layout, hint: Throw) -> Homemade? {
  claim (result is none) == (bones_in(layout.garden(), hint) < 3)
  claim if result is some(made) { made.layout == layout and made.hint == hint }

  if bones_in(layout.garden(), hint) < 3 { return none }
  Homemade { layout, hint }
}

// The id spells out the whole layout and leaves out the hint, so each layout has one record.
pub fn Homemade.level(self) -> Level {
  claim result.bones_for(result.answer) == 3

  Level {
    id: "homemade-{write_pieces(@layout.pieces)}",
    name: "A Homemade Garden",
    tip: "Someone planted this one by hand, and found a throw that earns all three bones.",
    garden: @layout.garden(),
    answer: @hint,
  }
}

// The garden, as a link holds it. The hint comes last, so a link that's cut short has none.
pub fn Homemade.code(self) -> Text { write_pieces(@layout.pieces) + write_hint(@hint) }

pub type BadLink = unreadable | breaks(Limit) | losing_hint

pub fn parse_homemade(code: Str) -> Homemade {
  (pieces, rest) = parse_pieces(code) else fail BadLink.unreadable
  hint = parse_hint(rest) else fail BadLink.unreadable
  layout = Layout.of(pieces) catch limit { fail BadLink.breaks(limit) }
  Homemade.of(layout, hint) else fail BadLink.losing_hint
}

// A link opens exactly the garden that was shared.
pub proof fn link_reads_back(made: Homemade) {
  claim parse_homemade(made.code()) returns opened and opened == made

  spelling.hint_reads_back(made.hint)
  spelling.pieces_read_back(made.layout.pieces, write_hint(made.hint), made.code())
  layout.is_made_of_its_pieces(made.layout)
}

pub proof fn each_layout_has_its_own_record(made: Homemade, other: Homemade, given: Spot) {
  claim if made.level() returns level and other.level() returns other_level {
    (level.id == other_level.id) == (made.layout == other.layout)
  }

  claim made.level().id != given.level().id

  spelling.spells_one_list(made.layout.pieces, other.layout.pieces)
}
