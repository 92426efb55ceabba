test "the best score and the most bones are each kept, even a score below zero" {
  var records = Records {}
  records.add("2", Best { score: -250, bones: 2 })
  expect records.by_garden.get("2") == Best { score: -250, bones: 2 }
  records.add("2", Best { score: 400, bones: 1 })
  expect records.by_garden.get("2") == Best { score: 400, bones: 2 }
  expect records.bones_in("3") == 0
}
