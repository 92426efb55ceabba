// The garden that the player is making, and whether they've won it as it stands.
import ./homemade { Homemade }
import ./layout { Layout }
import ./level { bones_in }
import ./mirroring
import ./replay { Replay }
import ./spelling { parse_hint, parse_pieces, write_pieces }
import ./stick { Throw }

pub type Draft = unwon(Layout) | won(Homemade)

pub fn Draft.layout(self) -> Layout {
  match self {
    :unwon(layout) => layout
    :won(made) => made.layout
  }
}

// An edit has to be won again, but a piece that's put back where it was is no change.
pub fn Draft.changed_to(self, layout: Layout) -> Draft {
  claim result.layout() == layout
  claim if layout == @layout() { result == self } else { result is :unwon(_) }

  if layout == @layout() { self } else { :unwon(layout) }
}

// A flip keeps the win. But a chase doesn't always go the same in a mirror, so the mirrored hint is
// played first, and if it falls short the win is lost.
pub fn Draft.flipped(self) -> Draft {
  claim result.layout() == @layout().mirrored()
  claim if result.layout() == @layout() { result == self }
  claim if self is :unwon(_) { result is :unwon(_) }
  claim if self is :won(before) and result.layout() != @layout() {
    if bones_in(result.layout().garden(), before.hint.mirrored()) == 3 {
      result is :won(after) and after.hint == before.hint.mirrored()
    } else {
      result is :unwon(_)
    }
  }

  mirror = @layout().mirrored()
  if mirror == @layout() { return self }
  :won(made) = self else return :unwon(mirror)
  :won(Homemade.of(mirror, made.hint.mirrored()) else return :unwon(mirror))
}

pub proof fn flips_back(draft: Draft, throw: Throw) {
  claim draft.flipped().flipped().layout() == draft.layout()
  claim throw.mirrored().mirrored() == throw

  mirroring.mirrors_back(draft.layout())
}

// The draft once a throw has been seen to its end.
pub fn Draft.after(self, replay: Replay) -> Draft {
  spec is_win = replay.chase.garden == @layout().garden() and replay.earnings().bones == 3
  claim result.layout() == @layout()
  claim if not is_win { result == self }
  claim if is_win and identical(replay.chase.garden, @layout().garden()) {
    result is :won(made) and made.hint == replay.throw
  }

  if replay.chase.garden != @layout().garden() or replay.earnings().bones < 3 { return self }
  :won(Homemade.of(@layout(), replay.throw) else return self)
}

// The draft as it's saved, which is like a link's code but may have no hint.
pub fn Draft.code(self) -> Text {
  match self {
    :unwon(layout) => write_pieces(layout.pieces)
    :won(made) => made.code()
  }
}

// A saved win is played again. If it doesn't hold, only the win is lost.
pub fn parse_draft(code: Str) -> Draft? {
  (pieces, rest) = try parse_pieces(code)
  layout = Layout.of(pieces) catch _ { return none }
  if rest.is_empty() { return :unwon(layout) }
  :won(Homemade.of(layout, try parse_hint(rest)) else return :unwon(layout))
}

// So a reload brings back the layout and its win.
pub proof fn reads_back(draft: Draft) {
  claim parse_draft(draft.code()) == draft

  layout.is_made_of_its_pieces(draft.layout())
  if draft is :won(made) {
    spelling.hint_reads_back(made.hint)
    spelling.pieces_read_back(made.layout.pieces, spelling.write_hint(made.hint), draft.code())
  } else {
    spelling.pieces_read_back(draft.layout().pieces, "", draft.code())
  }
}
