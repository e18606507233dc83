import ./samples { vectors_of }

test "a full panel has a bit for each member that's similar, and an empty one has none" {
  all = vectors_of(["lid leak", "stay hot", "lid leak bag"])
  least = vectors.score_of(0.5)
  var panel = Panel.new(all.words.size)
  expect not panel.has_match(all.at(2), least)

  for at in 0..lanes.width { panel.add(all.at(at % 2)) }
  expect panel.matches(all.at(2), least) == 0x5555_5555_5555_5555
  expect panel.has_match(all.at(2), least) and not panel.has_match(all.at(2), vectors.score_of(1))
}
