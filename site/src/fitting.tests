import test_tabs { BoundingBox, css, open_tab, wait }
import ./viewer { skip_to }

with test_tabs

fn bottom(box: BoundingBox) -> F64 { box.y + box.height }

test "the winner is called in full on a short phone, and in a square window" {
  set_time_limit(120s)
  (width, height) = each((375, 553), (800, 800))
  tab = open_tab("/")
  tab.resize(width, height)
  skip_to(tab, :full_time)
  wait(1s)
  expect bottom(tab.bounding_box(css(".latest .jacana"))) <= bottom(tab.bounding_box(css(".feed")))
}
