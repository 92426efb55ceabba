import test_tabs { css }
import ./helpers { curve_shown, link_to, open_game, target, throw_at, title }
import ./rules/samples { bush, good_throw, small_code, small_garden, small_link }

with test_tabs

test "an address can name a garden, and one that doesn't exist opens the first" {
  tab = open_game("/?garden=wild-37")
  expect title(tab) == "Wild Garden 37"
  tab.visit("/?garden=12")
  expect title(tab) == "First Fetch"
}

test "a throw for a garden that doesn't exist is lined up in the first without a bone, silently" {
  tab = open_game()
  throw_at(tab, 680, 340)
  tab.visit("/?garden=10&throw=800_450_8_toss")
  expect title(tab) == "A Difference of Opinion" and tab.count(css(".toast")) == 0
  expect target(tab) == "Aiming at 800 across, 90 out" and curve_shown(tab) == "8 right"
}

test "with a bone in each of the nine, an address that names no garden opens the first" {
  tab = open_game()
  bests = List.filled_by(9, index => "\"{index + 1}\":" + `{"score":300,"bones":1}`)
  tab.store(:local, "records", `{"by_garden":{` + bests.join(",") + `}}`)
  tab.visit("/")
  expect title(tab) == "First Fetch" and tab.is_visible("Garden 9, 1 bone")
}

test "an address that names both a numbered and a homemade garden opens the homemade one" {
  expect title(open_game("/?garden=5&homemade={small_code}")) == "A Homemade Garden"
}

test "a link with a damaged throw still opens its garden" {
  tab = open_game("/?garden=5&throw=200_140_99_lob")
  expect tab.is_visible("Topiary") and target(tab) == "Aiming at 450 across, 300 out"
}

test "a bad link is refused with its reason, and the page opens as it would with no link" {
  set_time_limit(120s)
  tab = open_game()
  throw_at(tab, 680, 340)
  records = tab.stored(:local, "records")
  cut_short = "Its garden is cut short or unreadable."
  refusals: List<(Text, Text)> = [
    ("/?homemade=", cut_short),
    ("/?homemade=w530_120-w590_200-", cut_short),
    (small_link[..small_link.size - 1], cut_short),
    ("/?homemade=%ff%&garden=5&throw=200_140_3_lob", cut_short),
    (link_to(small_garden, opening_throw), "Its hint doesn't earn three bones."),
    (
      link_to(small_garden + [bush(450, 59)], good_throw),
      "Its garden breaks a limit. Everything must be at least 60 cm from the porch.",
    ),
  ]

  for (link, reason) in refusals {
    tab.visit(link)
    expect tab.is_visible("That link couldn't be opened. {reason}")
    expect title(tab) == "A Difference of Opinion"
      and target(tab) == "Aiming at 450 across, 300 out"
    expect tab.stored(:local, "records") == records
  }
}
