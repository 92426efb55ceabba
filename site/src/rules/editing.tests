import ./samples { bush, hedge, laid_out, small_garden, tulip, weed }

// The pieces after a drag, or none if it picks nothing up.
fn dragged(pieces: [Piece], tool: Tool, from: (Int, Int), to: (Int, Int)) -> List<Piece>? {
  hold = try take_hold(laid_out(pieces), tool, Peg { across: from.0, out: from.1 }, 30)
  hold.layout_at(Peg { across: to.0, out: to.1 }, 8).pieces
}

test "a new piece goes where it's let go, and a hedge that isn't drawn out is a bush" {
  expect dragged([], :weed, (100, 100), (120, 90)) == [weed(120, 90)]
  expect dragged([], :tulip, (100, 100), (100, 100)) == [tulip(100, 100)]
  expect dragged([], :hedge, (300, 100), (100, 200)) == [hedge(100, 200, 300, 100)]
  expect dragged([], :hedge, (300, 100), (305, 104)) == [bush(300, 100)]
}

test "the nearest piece moves as far as the pointer does, and the rest stay" {
  pieces = [tulip(100, 100), tulip(120, 100), hedge(100, 300, 300, 300)]
  expect dragged(pieces, :move, (111, 105), (211, 115))
    == [tulip(100, 100), tulip(220, 110), hedge(100, 300, 300, 300)]
  expect dragged(pieces, :move, (200, 310), (250, 330)) == pieces[..2] + [hedge(150, 320, 350, 320)]
  expect dragged(pieces, :move, (200, 331), (250, 330)) is none
}

test "either end of a hedge moves, a bush can be drawn out, and ends that come close meet" {
  row = [hedge(100, 300, 300, 300)]
  expect dragged(row, :stretch, (105, 300), (405, 350)) == [hedge(300, 300, 400, 350)]
  expect dragged(row, :stretch, (300, 300), (300, 200)) == [hedge(100, 300, 300, 200)]
  expect dragged(row, :stretch, (300, 300), (104, 303)) == [bush(100, 300)]
  expect dragged(row + [weed(200, 330)], :stretch, (200, 320), (200, 200)) is none
  expect dragged([bush(100, 300)], :stretch, (100, 300), (300, 300)) == row
}

test "a press that goes nowhere changes nothing, even on a very short hedge" {
  stub = [hedge(100, 300, 103, 300)]
  expect dragged(stub, each(:move, :stretch), (103, 300), (103, 300)) == stub
}

test "hedges that overlap can each be picked, and only one of two that are the same is removed" {
  (long, upright) = (hedge(100, 300, 300, 300), hedge(300, 300, 300, 400))
  expect dragged([long, bush(200, 300)], :remove, (203, 301), (203, 301)) == [long]
  expect dragged([long, bush(200, 300)], :remove, (230, 301), (230, 301)) == [bush(200, 300)]
  expect dragged([long, long], :remove, (200, 300), (200, 300)) == [long]
  expect dragged([long, upright], :stretch, (300, 305), (400, 305))
    == [long, hedge(300, 400, 400, 300)]
}

test "a drag that ends on a broken limit fails with it" {
  expect dragged(small_garden, :move, (400, 200), (580, 200)) fails :plant_by_plant
  expect dragged(small_garden, :hedge, (350, 50), (550, 50)) fails :porch
  expect dragged([hedge(100, 300, 300, 300)], :move, (200, 300), (139, 300)) fails :fence
}
