// How a layout and its hint are written, as in "w530_120-t400_200-h350_300_550_300-" and then the
// hint. Links, records and saved drafts all depend on this, so it must never change.
import codec
import ./link { parse_throw, write_throw }
import ./piece { Peg, Piece }
import ./stick { Throw }

pub fn write_pieces(pieces: [Piece]) -> Text {
  claim result.bytes == spelled(pieces)

  var text = ""
  for piece in pieces { text += "{write_piece(piece)}-" }
  text
}

fn write_piece(piece: Piece) -> Text {
  match piece {
    :weed(peg) => "w{peg.across}_{peg.out}"
    :tulip(peg) => "t{peg.across}_{peg.out}"
    :hedge(from, to) => "h{from.across}_{from.out}_{to.across}_{to.out}"
  }
}

// This gives the pieces, and the text that follows them.
pub fn parse_pieces(text: Str) -> (List<Piece>, Str)? {
  words = text.split('-').list()
  var pieces = List<Piece>()
  for word in words[..words.size - 1] { pieces.push(try parse_piece(word)) }
  (pieces, words[words.size - 1])
}

fn parse_piece(word: Str) -> Piece? {
  if word.strip_prefix("w") is some(rest) { return :weed(try parse_peg(rest)) }
  if word.strip_prefix("t") is some(rest) { return :tulip(try parse_peg(rest)) }
  parse_hedge(try word.strip_prefix("h"))
}

fn parse_hedge(text: Str) -> Piece? {
  (across, some(rest)) = text.cut('_') else return none
  (out, some(to)) = rest.cut('_') else return none
  :hedge(Peg { across: try across.to_int(), out: try out.to_int() }, try parse_peg(to))
}

fn parse_peg(text: Str) -> Peg? {
  (across, some(out)) = text.cut('_') else return none
  Peg { across: try across.to_int(), out: try out.to_int() }
}

// A hint is in hex, so that a glance at the link doesn't give it away.
pub fn write_hint(hint: Throw) -> Text { codec.hex(write_throw(hint)) }

pub fn parse_hint(text: Str) -> Throw? {
  bytes = try codec.from_hex(text)
  parse_throw(try bytes.utf8())
}

pub proof fn hint_reads_back(hint: Throw) {
  claim parse_hint(write_hint(hint)) == hint
  claim not write_hint(hint).has('-') and not write_hint(hint).is_empty()
}

pub spec fn has_no_minus(piece: Piece) -> Bool {
  (from, to) = piece.ends()
  from.across >= 0 and from.out >= 0 and to.across >= 0 and to.out >= 0
}

proof fn piece_reads_back(piece: Piece) {
  require has_no_minus(piece)
  claim parse_piece(write_piece(piece)) == piece
  claim not write_piece(piece).has('-')

  if piece is :hedge(from, to) { hedge_reads_back(from, to) }
}

proof fn hedge_reads_back(from: Peg, to: Peg) {
  claim parse_hedge("{from.across}_{from.out}_{to.across}_{to.out}") == Piece.hedge(from, to)

  spec last = signed_decimal(to.across) + ['_'] + signed_decimal(to.out)
  spec rest = signed_decimal(from.out) + ['_'] + last
  cut_join(signed_decimal(from.across), '_', rest)
  cut_join(signed_decimal(from.out), '_', last)
  cut_join(signed_decimal(to.across), '_', signed_decimal(to.out))
}

pub spec fn spelled(pieces: [Piece]) -> [u8] {
  pieces.flat_map(piece => write_piece(piece).bytes + ['-'])
}

proof fn splits_into_pieces(pieces: [Piece], rest: [u8]) {
  require every piece in pieces { has_no_minus(piece) }
  require not rest.has('-')

  spec words = (spelled(pieces) + rest).parts('-')
  claim words.size == pieces.size + 1 and words[pieces.size] == rest
  claim every index, piece in pieces { words[index] == write_piece(piece).bytes }

  if pieces.size > 0 {
    piece_reads_back(pieces[0])
    splits_into_pieces(pieces[1..], rest)
    spec first = write_piece(pieces[0]).bytes
    spec others = spelled(pieces[1..]) + rest
    prove spelled(pieces) == first + ['-'] + spelled(pieces[1..])
    prove spelled(pieces) + rest == first + ['-'] + others
  }
}

pub proof fn pieces_read_back(pieces: [Piece], rest: Str, text: Str) {
  require every piece in pieces { has_no_minus(piece) }
  require not rest.has('-') and text.bytes == write_pieces(pieces).bytes + rest.bytes
  claim parse_pieces(text) is some((found, after)) and found == pieces and after == rest

  splits_into_pieces(pieces, rest)
  prove every piece in pieces { parse_piece(write_piece(piece)) == piece } by {
    piece_reads_back(piece)
  }
}

pub proof fn spells_one_list(pieces: [Piece], others: [Piece]) {
  require every piece in pieces { has_no_minus(piece) }
  require every piece in others { has_no_minus(piece) }
  claim if spelled(pieces) == spelled(others) { pieces == others }

  splits_into_pieces(pieces, [])
  splits_into_pieces(others, [])
  prove every piece in pieces { parse_piece(write_piece(piece)) == piece } by {
    piece_reads_back(piece)
  }

  prove every piece in others { parse_piece(write_piece(piece)) == piece } by {
    piece_reads_back(piece)
  }
}
