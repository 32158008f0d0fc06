import test_tabs { open_tab }
import ../viewer { skip_to, the_game }

test "a screen reader gives the time slider as the chapter and the clock" with test_tabs {
  set_time_limit(120s)
  tab = open_tab(the_game)
  for (moment, spoken) in [
    (Beat.rush, "First night, 20:40"), (Beat.lock, "The lock-in, 21:15"),
    (Beat.pollen, "The lock-in, 18:00"), (Beat.reopening, "Second night, 18:30"),
  ] {
    skip_to(tab, moment)
    expect tab.attribute("Time", "aria-valuetext") == spoken
  }
}
