import ./turning { Gear }

test "a player who falls far behind is told so, and gets the latest news" {
  var stage = Stage { round: Round(1) }, tx = Tx.for_test()
  for number in 0..201 { stage.post(edit tx, Notice { text: "{number}" }) }

  late = stage.news_for(Player { id: 1, address: 0, next_notice: 0 })
  just_in_time = stage.news_for(Player { id: 1, address: 0, next_notice: 1 })
  expect late == "* You missed some news.\n{just_in_time}"
  expect just_in_time == List.filled_by(200, at => "* {at + 1}\n").join("")
}

test "the judge sees the last beat of a cycle, and then the first of the next" {
  var stage = Stage { round: Round(1), beat: 286 }, tx = Tx.for_test(), window = Window()
  for disk in stage.round.challenge.recipe { _ = window.add(disk) }

  // This makes the pane black at odd beats, and gray at even ones.
  _ = window.adjust(2, [:angle(3), :gear(Gear { steps: 3 })])
  stage.advance(edit tx, window)
  expect stage.beat == 287 and stage.round.progress() == "[black] > gray"
  stage.advance(edit tx, window)
  expect stage.beat == 0 and stage.round.progress() == "[black] > [gray]"
}
