import ./level { bones_in }
import ./samples {
  bush, crossed_garden, crossed_throw, flipped_garden, good_throw, hedge, homemade_of, laid_out,
  one_sided_garden, one_sided_throw, small_code, small_garden, tulip, weed,
}
import ./spelling { write_hint }
import ./stick { Throw }

fn small() -> Draft { :unwon(laid_out(small_garden)) }

fn Draft.tried(self, throw: Throw) -> Draft { @after(Replay.in_draft(@layout().garden(), throw)) }

fn hint_of(draft: Draft) -> Throw? {
  if draft is :won(made) { made.hint } else { none }
}

test "the latest winning throw is the hint, and a losing one changes nothing" {
  (miss, lob) = (Throw { x: 450, y: 240 }, Throw { ..good_throw, style: :lob })
  expect small().tried(miss) == small()
  expect hint_of(small().tried(good_throw).tried(miss)) == good_throw
  expect hint_of(small().tried(good_throw).tried(lob)) == lob
}

test "a win in another layout doesn't count, even if the throw would win here too" {
  other = laid_out(small_garden + [tulip(100, 100)])
  expect small().after(Replay.in_draft(other.garden(), good_throw)) == small()
}

test "any change loses the win" {
  (won, other) = (small().tried(good_throw), laid_out(small_garden + [tulip(100, 100)]))
  expect won.changed_to(other) == :unwon(other)
  expect won.changed_to(laid_out(small_garden.reversed())) == won
}

test "a flip keeps a win with the mirror of its hint, and doesn't make one" {
  won = small().tried(good_throw)
  expect won.flipped() == :won(homemade_of(flipped_garden, hint: Throw { x: 220, y: 200 }))
  expect won.flipped().flipped() == won
  expect small().flipped() == :unwon(laid_out(flipped_garden))
}

test "a layout that's its own mirror image keeps its hint" {
  even = [weed(450, 120), tulip(350, 200), tulip(550, 200), hedge(100, 480, 800, 480)]
  draft =
    each(Draft.won(homemade_of(even, hint: Throw { x: 470, y: 240 })), Draft.unwon(Layout.empty()))
  expect draft.flipped() == draft
}

test "a flip loses the win if the mirrored hint falls short, on a middle line or in a corner" {
  (pieces, hint) = each((one_sided_garden, one_sided_throw), (crossed_garden, crossed_throw))
  mirror = laid_out(pieces).mirrored()
  expect bones_in(mirror.garden(), hint.mirrored()) == 0
  expect Draft.won(homemade_of(pieces, hint: hint)).flipped() == :unwon(mirror)
}

test "a draft reads back as it was saved" {
  draft = each(Draft.unwon(Layout.empty()), small(), small().tried(good_throw))
  expect parse_draft(draft.code()) == draft
}

test "a saved draft that's garbled or breaks a limit isn't read, and a false win is dropped" {
  expect parse_draft(small_code[..20]) is none and parse_draft("nonsense") is none
  expect parse_draft(write_pieces([bush(450, 59)])) is none
  expect parse_draft(small().code() + write_hint(Throw { x: 450, y: 240 })) == small()
}
