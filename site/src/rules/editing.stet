// How a press and a drag change a layout. The keys go through the same steps.
import ./layout { Layout }
import ./piece { Peg, Piece }

pub table Tool | label: Str {
  weed         | "Weed"
  tulip        | "Tulip"
  hedge        | "Hedge"
  move         | "Move"
  stretch      | "Stretch"
  remove       | "Remove"
}

// An edit that's under way, which began with a press at `start`. `lifted` has been taken out of the
// layout, and `piece` will be put in. A hedge that `is_by_end` is held by its second end.
pub data Hold {
  before: Layout,
  start: Peg,
  lifted: Piece? = none,
  piece: Piece? = none,
  is_by_end: Bool = false,
}

// This is none if the tool needs a piece, and there's none within `reach`.
pub fn take_hold(layout: Layout, tool: Tool, start: Peg, reach: F64) -> Hold? {
  hold = Hold { before: layout, start }
  match tool {
    :weed => Hold { ..hold, piece: :weed(start) }
    :tulip => Hold { ..hold, piece: :tulip(start) }
    :hedge => Hold { ..hold, piece: :hedge(start, start), is_by_end: true }
    :remove => Hold { ..hold, lifted: try piece_near(layout, start, reach) }
    :move => {
      lifted = try piece_near(layout, start, reach)
      Hold { ..hold, lifted, piece: lifted }
    }
    :stretch => {
      lifted = try hedge_ending_near(layout, start, reach)
      (far, near) = ends_toward(lifted, start)
      Hold { ..hold, lifted, piece: :hedge(far, near), is_by_end: true }
    }
  }
}

// Of hedges that lie on each other the shortest is picked, or it could never be reached.
pub fn piece_near(layout: Layout, peg: Peg, reach: F64) -> Piece? {
  layout.pieces.filter(piece => gap_to(piece, peg) <= reach).min_by(piece => {
    (from, to) = piece.ends()
    (max(gap_to(piece, peg), 10.0), gap_between(from, to), gap_to(piece, peg))
  })
}

// Where two hedges share an end, it's the one that the press is further along.
fn hedge_ending_near(layout: Layout, peg: Peg, reach: F64) -> Piece? {
  layout.pieces
    .filter(piece => piece is :hedge(_, _) and gap_to_end(piece, peg) <= reach)
    .min_by(hedge => (gap_to_end(hedge, peg), gap_to(hedge, peg)))
}

// The end that's further from a peg, and then the nearer one.
fn ends_toward(piece: Piece, peg: Peg) -> (Peg, Peg) {
  (from, to) = piece.ends()
  if gap_between(from, peg) < gap_between(to, peg) { (to, from) } else { (from, to) }
}

fn gap_between(first: Peg, second: Peg) -> F64 { first.place().distance_to(second.place()) }
fn gap_to(piece: Piece, peg: Peg) -> F64 { piece.line().distance_to(peg.place()) }
fn gap_to_end(piece: Piece, peg: Peg) -> F64 { gap_between(ends_toward(piece, peg).1, peg) }

// The piece, once it has been dragged to `peg`. An end that's brought within `snap` of the other
// meets it, since a finger could never make a bush exactly.
pub fn Hold.piece_at(self, peg: Peg, snap: F64) -> Piece? {
  if peg == @start { return @piece }
  (across, out) = (peg.across - @start.across, peg.out - @start.out)
  match try @piece {
    :weed(place) => :weed(place.moved(across, out))
    :tulip(place) => :tulip(place.moved(across, out))
    :hedge(from, to) if not @is_by_end => :hedge(from.moved(across, out), to.moved(across, out))
    :hedge(from, to) => {
      end = to.moved(across, out)
      :hedge(from, if gap_between(from, end) <= snap { from } else { end })
    }
  }
}

// The layout if it's let go at `peg`. This fails with a limit that the edit would break.
pub fn Hold.layout_at(self, peg: Peg, snap: F64) -> Layout {
  var pieces = copy @before.pieces
  if @lifted is some(lifted) {
    pieces.remove(pieces.find(lifted) else panic("it wasn't lifted from this layout"))
  }

  if @piece_at(peg, snap) is some(piece) { pieces.push(piece) }
  Layout.of(pieces)
}
