test "the summary says where a cold lily's tiles went" {
  expect summary(Game(Pick { pond: :frost, team: :padfield, heat: 6 }))
    == "You locked in 7 beetles, and 5 reached a white flower. 2 ran out of fuel and swam home. "
      + "The cold took 14 tiles. You had 4 tiles left over."
}

test "a draw isn't offered as a winning heat" {
  draw = WhatIf { heat: 2, guests: 5, points: 5, outcome: :drew }
  expect advice([draw, WhatIf { ..draw, heat: 3, outcome: :won }]) == "Only heat 3 wins here."
}
