test "a throw reads back as it was written" (throw: Throw) {
  expect parse_throw(write_throw(throw)) == throw
}

test "a throw that couldn't be made isn't read" {
  for text in [
    "", "380_120_-8", "380_120_-11_toss", "9000_120_0_toss", "380_120_0_hurl", "380_120_0_lob_1",
  ] {
    expect parse_throw(text) is none
  }
}
