// Gardens that several files' tests share. Places are (across, out), as the page says them.
import ./homemade { Homemade }
import ./layout { Layout }
import ./piece { Peg, Piece }
import ./stick { Throw }

pub fn weed(across: Int, out: Int) -> Piece { :weed(Peg { across, out }) }
pub fn tulip(across: Int, out: Int) -> Piece { :tulip(Peg { across, out }) }
pub fn bush(across: Int, out: Int) -> Piece { hedge(across, out, across, out) }

pub fn hedge(from_across: Int, from_out: Int, across: Int, out: Int) -> Piece {
  :hedge(Peg { across: from_across, out: from_out }, Peg { across, out })
}

pub const small_garden: List<Piece> = [weed(530, 120), weed(590, 200), tulip(400, 200)]
pub const good_throw = Throw { x: 680, y: 200 }

pub const flipped_garden: List<Piece> = [weed(310, 200), weed(370, 120), tulip(500, 200)]

// This lob drops on the hedge's middle line and tumbles right, to the weed. So does its mirror.
pub const one_sided_garden: List<Piece> = [weed(483, 296), hedge(450, 200, 450, 400)]
pub const one_sided_throw = Throw { x: 450, y: 290, style: :lob }

// This toss wins among crossed hedges. Their order counts where they meet, so its mirror doesn't.
pub const crossed_garden: List<Piece> = [
  weed(467, 204), hedge(350, 200, 550, 300), hedge(350, 300, 550, 200),
]

pub const crossed_throw = Throw { x: 440, y: 260, curve: 1 }

pub fn laid_out(pieces: [Piece]) -> Layout {
  Layout.of(pieces) catch limit { panic("this breaks a limit: {limit}") }
}

pub fn homemade_of(pieces: [Piece], hint: Throw = good_throw) -> Homemade {
  Homemade.of(laid_out(pieces), hint) else panic("that throw doesn't win")
}

// As many of everything as there may be, all with the longest numbers. The good throw wins it.
pub fn fullest_garden() -> List<Piece> {
  List.filled_by(12, n => weed(524 + 12 * n, 110 + 17 * n))
    + List.filled_by(40, n => tulip(100 + 25 * (n % 10), 100 + 25 * (n / 10)))
    + List.filled_by(8, n => hedge(100, 260 + 30 * n, 400, 470 - 30 * n))
}

// Pieces that are generated close together and near the porch, so that they often clash.
pub type Across = Int where 360 <= it <= 540
pub type Out = Int where 0 <= it <= 180
pub type Nearby = weed(Across, Out) | tulip(Across, Out) | hedge(Across, Out, Across, Out)

pub fn Nearby.piece(self) -> Piece {
  match self {
    :weed(across, out) => weed(across, out)
    :tulip(across, out) => tulip(across, out)
    :hedge(from_across, from_out, across, out) => hedge(from_across, from_out, across, out)
  }
}

// Those of the pieces that there's room for, in the order that they came.
pub fn that_fit(wanted: [Nearby]) -> List<Piece> {
  var pieces = List<Piece>()
  for next in wanted {
    _ = Layout.of(pieces + [next.piece()]) catch _ { continue }
    pieces.push(next.piece())
  }

  pieces
}

// The small garden as a link holds it, with the good throw for its hint.
pub const small_code = "w530_120-w590_200-t400_200-3638305f3230305f305f746f7373"
pub const small_link = "/?homemade={small_code}"
