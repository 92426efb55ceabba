import ./samples { bush, good_throw, laid_out, small_code, small_garden, tulip }
import ./spelling { write_hint }
import ./stick { Throw }

fn small() -> Draft { :unwon(laid_out(small_garden)) }

fn Draft.tried(self, throw: Throw) -> Draft { @after(Replay.in_draft(@layout().garden(), throw)) }

fn hint_of(draft: Draft) -> Throw? {
  if draft is :won(made) { made.hint } else { none }
}

test "the latest winning throw is the hint, and a losing one changes nothing" {
  (miss, lob) = (Throw { x: 450, y: 240 }, Throw { ..good_throw, style: :lob })
  expect small().tried(miss) == small()
  expect hint_of(small().tried(good_throw).tried(miss)) == good_throw
  expect hint_of(small().tried(good_throw).tried(lob)) == lob
}

test "a win in another layout doesn't count, even if the throw would win here too" {
  other = laid_out(small_garden + [tulip(100, 100)])
  expect small().after(Replay.in_draft(other.garden(), good_throw)) == small()
}

test "any change loses the win" {
  (won, other) = (small().tried(good_throw), laid_out(small_garden + [tulip(100, 100)]))
  expect won.changed_to(other) == :unwon(other)
  expect won.changed_to(laid_out(small_garden.reversed())) == won
}

test "a draft reads back as it was saved" {
  draft = each(Draft.unwon(Layout.empty()), small(), small().tried(good_throw))
  expect parse_draft(draft.code()) == draft
}

test "a saved draft that's garbled or breaks a limit isn't read, and a false win is dropped" {
  expect parse_draft(small_code[..20]) is none and parse_draft("nonsense") is none
  expect parse_draft(write_pieces([bush(450, 59)])) is none
  expect parse_draft(small().code() + write_hint(Throw { x: 450, y: 240 })) == small()
}
