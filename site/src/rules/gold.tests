test "tiles leave the top of one pile and stack up in the next" {
  var gold = Gold(0)
  gold.move(2, :halo, :burned)
  expect gold.places[59] == Place { pile: :burned, slot: 0 }
  expect gold.places[58] == Place { pile: :burned, slot: 1 }
  expect gold.places[57] == Place { pile: :halo, slot: 57 }
}

test "a pile gives no more than it has" {
  var gold = Gold(0)
  gold.move(3, :halo, :belly(0))
  gold.move(5, :belly(0), :flown)
  expect (gold.count(:halo), gold.eaten(), gold.count(:flown)) == (57, 0, 3)
}

const piles: List<Pile> = [:halo, :belly(0), :belly(1), :burned]

test "any moves leave the piles as plain counters would" (moves: List<(u8, u8, u8)>) {
  var gold = Gold(0), counts = [60, 0, 0, 0]
  for (amount, source, target) in moves {
    (from, to) = (source % 4, target % 4)
    if from == to { continue }
    gold.move(amount % 16, piles[from], piles[to])
    moved = min(Int(amount % 16), counts[from])
    counts[from] -= moved
    counts[to] += moved
  }

  expect piles.map(pile => gold.count(pile)) == counts
}
