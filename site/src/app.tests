import test_tabs { css, open_tab, role }

with test_tabs

test "the page opens on the first garden" {
  tab = open_tab("/")
  expect tab.texts(css(".brief h2")) == ["First Fetch"]
  expect tab.name_of(css("#garden")) == "A garden with 3 weeds, 17 tulips and 0 hedges"
}
