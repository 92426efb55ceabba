// How a layout and its hint are written, as in "w530_120-t400_200-h350_300_550_300-" and then the
// hint. Links, records and saved drafts all depend on this, so it must never change.
import codec
import ./link { parse_throw, write_throw }
import ./piece { Peg, Piece }
import ./stick { Throw }

pub fn write_pieces(pieces: [Piece]) -> Text {
  var text = ""
  for piece in pieces { text += "{write_piece(piece)}-" }
  text
}

fn write_piece(piece: Piece) -> Text {
  match piece {
    :weed(peg) => "w{peg.across}_{peg.out}"
    :tulip(peg) => "t{peg.across}_{peg.out}"
    :hedge(from, to) => "h{from.across}_{from.out}_{to.across}_{to.out}"
  }
}

// This gives the pieces, and the text that follows them.
pub fn parse_pieces(text: Str) -> (List<Piece>, Str)? {
  words = text.split('-').list()
  var pieces = List<Piece>()
  for word in words[..words.size - 1] { pieces.push(try parse_piece(word)) }
  (pieces, words[words.size - 1])
}

fn parse_piece(word: Str) -> Piece? {
  if word.strip_prefix("w") is some(rest) { return :weed(try parse_peg(rest)) }
  if word.strip_prefix("t") is some(rest) { return :tulip(try parse_peg(rest)) }
  [a, b, c, d] = (try word.strip_prefix("h")).split('_').list() else return none
  :hedge(try peg_of(a, b), try peg_of(c, d))
}

fn parse_peg(text: Str) -> Peg? {
  [across, out] = text.split('_').list() else return none
  peg_of(across, out)
}

fn peg_of(across: Str, out: Str) -> Peg? {
  Peg { across: try across.to_int(), out: try out.to_int() }
}

// A hint is in hex, so that a glance at the link doesn't give it away.
pub fn write_hint(hint: Throw) -> Text { codec.hex(write_throw(hint)) }

pub fn parse_hint(text: Str) -> Throw? {
  bytes = try codec.from_hex(text)
  parse_throw(try bytes.utf8())
}
