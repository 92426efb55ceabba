import ./samples {
  Nearby, bush, fullest_garden, good_throw, hedge, homemade_of, small_code, small_garden, that_fit,
  tulip,
}
import ./spot { parse_spot }

// If this changes, the links and records that players have will no longer open.
test "a garden's code and id are spelled as they always have been" {
  expect homemade_of(small_garden).code() == small_code
  expect homemade_of(small_garden + [hedge(200, 400, 100, 300)]).level().id
    == "homemade-w530_120-w590_200-t400_200-h100_300_200_400-"
}

test "a link opens the garden that was shared, and the fullest one is short" {
  shared = homemade_of(each(small_garden, fullest_garden()))
  expect parse_homemade(shared.code()) == shared
  expect shared.code().size <= 700
}

test "any pieces and any hint read back" (wanted: List<Nearby>, hint: Throw) {
  pieces = that_fit(wanted)
  text = write_pieces(pieces) + write_hint(hint)
  (read_pieces, rest) = parse_pieces(text) else panic("it wasn't read")
  expect read_pieces == pieces and parse_hint(rest) == hint
}

test "a link that's cut short anywhere is refused" {
  code = homemade_of(each(small_garden, fullest_garden())).code()
  for size in 0..code.size { expect parse_homemade(code[..size]) fails :unreadable }
}

test "a link that's garbled is refused" {
  hint = write_hint(good_throw)
  for layout in [
    "x530_120-", "w530-", "w530_120_1-", "w530.5_120-", "h100_100-", "w530_120--", "é-",
  ] {
    expect parse_homemade(layout + hint) fails :unreadable
  }

  expect parse_homemade(small_code + "73") fails :unreadable
  expect parse_homemade("w530_120-ff") fails :unreadable
}

test "a link is refused if it breaks a limit, however badly" {
  hint = write_hint(good_throw)
  expect parse_homemade(write_pieces(small_garden + [bush(450, 59)]) + hint) fails :breaks(:porch)
  expect parse_homemade("h40_0_9223372036854775807_0-" + hint) fails :breaks(:fence)
  expect parse_homemade("t100_100-".repeat(20_000) + hint) fails :breaks(:too_many(:tulip))
}

test "a link is refused if its hint earns fewer than three bones" {
  opening = write_hint(Throw { x: 450, y: 240 })
  expect parse_homemade(write_pieces(small_garden) + opening) fails :losing_hint
  good = write_hint(good_throw)
  expect parse_homemade(write_pieces(small_garden + [tulip(650, 290)]) + good) fails :losing_hint
  expect parse_homemade(good) fails :losing_hint
}

test "a layout has one id whatever its hint or order, and no other garden has that id" {
  id = homemade_of(small_garden).level().id
  expect homemade_of(small_garden.reversed(), hint: Throw { ..good_throw, style: :lob }).level().id
    == id
  expect parse_homemade(write_pieces(small_garden.reversed()) + write_hint(good_throw)).level().id
    == id
  expect homemade_of(small_garden[..2] + [tulip(401, 200)]).level().id != id
  expect parse_spot(id) is none
}
