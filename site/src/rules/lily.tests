fn after(heat: Heat, events: [Event]) -> Lily {
  var lily = Lily(heat, 0)
  for event in events { lily.play(event) }
  lily
}

test "a closed flower lets nobody in or out, whatever it's told" {
  lily = after(3, [
    :lure(5), :open, :lure(2), :shut, :feed, :lure(4), :release, :ripen, :release, :fly(0, 1),
  ])
  expect lily.guests == [:inside, :inside]
}

test "a flower won't reopen before it has dusted its guests" {
  expect after(3, [:open, :lure(2), :shut, :reopen]).bloom == :shut
}

test "when the halo runs out, the last to arrive go hungry" {
  lily = after(10, [:open, :lure(20), :shut, :feed, :feed, :feed])
  expect (lily.gold.count(:burned), lily.gold.count(:halo)) == (10, 0)
  expect (lily.gold.count(:belly(9)), lily.gold.count(:belly(10))) == (3, 2)
}

test "guests can only shiver away what they've eaten" {
  lily = after(0, [:open, :lure(4), :shut, :feed, :feed, :chill(3)])
  expect (lily.gold.count(:shivered), lily.gold.count(:halo)) == (8, 52)
}

test "guests are worth nothing until they reach a white flower" {
  var lily = after(1, [:open, :lure(3), :shut, :feed, :feed, :ripen, :reopen, :release])
  expect lily.points() == 0
  for leg in 0..3 { lily.play(:fly(leg, 1)) }
  expect lily.guests == [:scored, :scored, :ditched(2)]
  expect (lily.points(), lily.ditched(), lily.flying()) == (2, 1, 0)

  lily.play(:finish)
  expect (lily.gold.count(:burned), lily.gold.count(:flown), lily.gold.count(:left_over))
    == (1, 5, 54)
}
