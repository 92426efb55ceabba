import ./samples { laid_out, one_sided_garden, one_sided_throw, small_garden, weed }

test "Undo and Redo each say what made the step that they cross" {
  var steps = Steps(:unwon(laid_out([weed(300, 200)])))
  expect steps.flip()
  expect steps.change_to(:unwon(laid_out([weed(300, 200)])))
  expect [steps.undo(), steps.undo(), steps.undo()] == [:change, :flip, none]
  expect [steps.redo(), steps.redo(), steps.redo()] == [:flip, :change, none]
}

test "a flip that lost the win is warned of on the way forward, and not on the way back" {
  layout = laid_out(one_sided_garden)
  var steps = Steps(:unwon(layout))
  expect steps.count_throw(Replay.in_draft(layout.garden(), one_sided_throw))
  expect steps.flip() and steps.warns_of_lost_win
  expect steps.change_to(:unwon(laid_out(small_garden))) and not steps.warns_of_lost_win
  expect steps.undo() == :change and not steps.warns_of_lost_win
  expect steps.undo() == :losing_flip and steps.draft() is :won(_)
  expect steps.redo() == :losing_flip and steps.warns_of_lost_win
}
