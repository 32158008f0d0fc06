import test_tabs { css, open_tab }
import ../viewer { skip_to }

with test_tabs

test "the flowers open white, shut with only the player's in view, and reopen pink" {
  tab = open_tab("/")
  expect tab.count(css(".bloom-bud")) == 5
  skip_to(tab, :first_wave)
  expect tab.count(css(".bloom-white")) == 5
  open_width = tab.bounding_box(css(".team-inter .petals")).width

  skip_to(tab, :lock)
  expect tab.bounding_box(css(".team-inter .petals")).width < 0.8 * open_width
  expect tab.count(css(".mystery")) == 4 and tab.count(css(".team-real .cutaway")) == 1

  skip_to(tab, :reopening)
  expect tab.count(css(".bloom-pink")) == 5 and tab.count(css(".mystery, .cutaway")) == 0
}
