test "the best score and the most bones are each kept, even a score below zero" {
  var records = Records {}
  records.add("2", Best { score: -250, bones: 2 })
  expect records.by_garden.get("2") == Best { score: -250, bones: 2 }
  records.add("2", Best { score: 400, bones: 1 })
  expect records.by_garden.get("2") == Best { score: 400, bones: 2 }
  expect records.bones_in("3") == 0
}

test "a merge takes the score from one side and the bones from the other, and every garden" {
  var mine = Records {}, theirs = Records {}
  mine.add("1", Best { score: 400, bones: 1 })
  mine.add("2", Best { score: -250, bones: 0 })
  theirs.add("1", Best { score: 50, bones: 2 })
  theirs.add("3", Best { score: 600, bones: 3 })
  merged = mine.merged_with(theirs)
  expect merged.by_garden.values().map(best => (best.score, Int(best.bones)))
    == [(400, 2), (-250, 0), (600, 3)]
  expect theirs.merged_with(mine) == merged
}
