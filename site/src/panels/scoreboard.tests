import test_tabs { BrowserTab, css, open_tab }
import ../viewer { skip_to, words }

fn rows(tab: BrowserTab) -> List<Text> {
  cells = tab.texts(css(".scoreboard tbody tr > *"))
  List.filled_by(5, row => cells[6 * row..6 * row + 6].join(" | "))
}

test "the standings follow the night, forward and back" with test_tabs {
  set_time_limit(120s)
  tab = open_tab("/")
  skip_to(tab, :third_wave)
  expect rows(tab) == [
    "1 | Dynamo | 10 | 30 | 9 | 0",
    "2 | Sporting | 8 | 24 | 7 | 0",
    "3 | Real | 5 | 15 | 5 | 0",
    "4 | Inter | 4 | 12 | 4 | 0",
    "5 | Padfield | 2 | 6 | 2 | 0",
  ]

  skip_to(tab, :reopening)
  expect rows(tab)[2] == "3 | Real | 5 | 40 | 10 | 0" and tab.is_visible("Fuel")

  skip_to(tab, :full_time)
  expect words(tab, ".basis") == "final" and tab.is_visible("Ditched")
  expect rows(tab) == [
    "1 | Real | 5 | 0 | 10 | 10",
    "2 | Inter | 4 | 0 | 7 | 7",
    "3 | Padfield | 2 | 0 | 6 | 6",
    "4 | Sporting | 8 | 10 | 15 | 5",
    "5 | Dynamo | 10 | 16 | 17 | 1",
  ]

  skip_to(tab, :chill)
  expect words(tab, ".basis") == "as last counted, at 20:00" and tab.is_visible("Inside")
  expect rows(tab) == [
    "? | Dynamo | 10 | 33°C | 9 + ? | 0",
    "? | Sporting | 8 | 31°C | 7 + ? | 0",
    "? | Real | 5 | 28°C | 10 | 0",
    "? | Inter | 4 | 27°C | 4 + ? | 0",
    "? | Padfield | 2 | 25°C | 2 + ? | 0",
  ]
}
