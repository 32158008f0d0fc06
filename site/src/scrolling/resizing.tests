// Changing the window's size never changes the moment.
import random
import test_tabs { BrowserTab, becomes_true, css, open_tab, wait }
import ../viewer {
  any_beat, any_length, drawn_cases, is_in_view, moment_shown, open_at, resize, skip_to, turn_wheel,
  words,
}

with test_tabs

test "turning a phone in the lock-in doesn't give away the result" {
  set_time_limit(120s)
  tab = open_at(390, 844)
  skip_to(tab, :dawn)
  for (width, height) in [(844, 390), (390, 844)] {
    resize(tab, width, height)
    expect words(tab, ".clock, .latest h3 span") == "06:00 | Dawn, and your larder is BARE!"
    expect words(tab, ".account")
      == "300 gold tiles = 144 with shut rivals + 40 eaten + 116 charted"
    expect tab.is_visible("Play")
  }
}

test "scrolling carries on from the same moment in a smaller window" {
  set_time_limit(120s)
  tab = open_at(1440, 900)
  skip_to(tab, :siesta)
  resize(tab, 1280, 640)
  expect words(tab, ".clock") == "15:30" and tab.has_text(css("tr", showing: "Dynamo"), "9 + ?")
  call = words(tab, ".latest h3 span")
  for _ in 0..10 {
    if words(tab, ".latest h3 span") == call { turn_wheel(tab, 60.0) }
  }

  expect words(tab, ".latest h3 span") == "POLLEN! POLLEN EVERYWHERE!"
  turn_wheel(tab, -60.0)
  expect words(tab, ".latest h3 span") == call
}

test "tiles in the air stay put through ten changes of size, there and back" {
  set_time_limit(120s)
  tab = open_at(1440, 760)
  skip_to(tab, :second_wave)
  turn_wheel(tab, 270.0)
  tiles = tab.bounding_boxes(css(".gold"))
  expect words(tab, ".clock") == "19:45"
  for _ in 0..10 {
    for height in [900, 760] {
      resize(tab, 1440, height)
      expect words(tab, ".clock") == "19:45"
    }
  }

  expect tab.bounding_boxes(css(".gold")) == tiles
}

test "the match report stays in view when the phone is turned upright" {
  set_time_limit(120s)
  tab = open_at(844, 390)
  skip_to(tab, :full_time)
  tab.click("Read the match report")
  turn_wheel(tab, each(0.0, 5000.0))
  resize(tab, 390, 844)
  expect words(tab, ".clock, .verdict") == "20:30 | Real Victoria win!"
  expect is_in_view(tab, ".verdict", 844)
}

test "Play keeps going when the phone is turned" {
  set_time_limit(120s)
  tab = open_at(390, 844)
  skip_to(tab, :midnight)
  call = words(tab, ".latest h3 span")
  tab.set_frame_rate(4)
  tab.click("Play")
  wait(1s)
  resize(tab, 844, 390)
  expect becomes_true(6s, () => words(tab, ".latest h3 span") != call)
  expect words(tab, ".latest h3 span") == "Rustling! We have rustling!" and tab.is_visible("Pause")
}

test "no change of size moves the night, even for a frame" {
  set_time_limit(180s)
  tab = open_tab("/")
  var rng = random.new(1)
  for _ in 0..drawn_cases {
    (width, height) = (any_length(edit rng), any_length(edit rng))
    resize(tab, width, height)
    skip_to(tab, any_beat(edit rng))
    turn_wheel(tab, F64(rng.below(height)))
    (shown, tiles) = (moment_shown(tab), tab.bounding_boxes(css(".gold")))
    (other_width, other_height) = (any_length(edit rng), any_length(edit rng))
    always(
      () => moment_shown(tab) == shown,
      () => {
        resize(tab, other_width, height)
        resize(tab, other_width, other_height)
        resize(tab, width, height)
      },
    )

    expect tab.bounding_boxes(css(".gold")) == tiles and tab.is_visible("Play")
  }
}

test "after any change of size, the page is scrolled as if it had always been that size" {
  set_time_limit(180s)
  tab = open_tab("/")
  var rng = random.new(2)
  for _ in 0..drawn_cases {
    moment = any_beat(edit rng)
    skip_to(tab, moment)
    resize(tab, any_length(edit rng), any_length(edit rng))
    resized = tab.bounding_box(css("html")).y
    skip_to(tab, if moment == :dawn { :noon } else { :dawn })
    skip_to(tab, moment)
    expect resized == tab.bounding_box(css("html")).y
  }
}

test "Play keeps its pace through any change of size" {
  set_time_limit(180s)
  tab = open_tab("/")
  tab.set_frame_rate(4)
  var rng = random.new(3)
  for _ in 0..drawn_cases {
    from = any_beat(edit rng).previous()
    skip_to(tab, from)
    tab.click("Play")
    wait(1s)
    tab.resize(any_length(edit rng), any_length(edit rng))

    // A beat takes six seconds, and the time slider may have left it nearly a second in.
    wait(4s)
    expect tab.value("Time") == "{Int(from)}"
    wait(1500ms)
    expect tab.value("Time") == "{Int(from.next())}"
    tab.click("Pause")
  }
}

test "someone on the opening screen stays there, at its top or at its foot" {
  set_time_limit(120s)
  (pixels, part) = each((0.0, "#title"), (180.0, ".sheet > button"))
  tab = open_at(390, 844)
  turn_wheel(tab, pixels)
  for (width, height) in [(844, 390), (360, 640), (390, 844), (1440, 900)] {
    resize(tab, width, height)
    expect words(tab, ".clock") == "17:00" and is_in_view(tab, part, height)
  }
}

test "someone reading the match report keeps it in view, and can scroll back into the night" {
  set_time_limit(120s)
  tab = open_at(390, 844)
  skip_to(tab, :full_time)
  tab.click("Read the match report")
  turn_wheel(tab, each(0.0, -150.0))
  for (width, height) in [(844, 390), (1440, 900), (360, 640), (390, 844)] {
    resize(tab, width, height)
    expect words(tab, ".clock") == "20:30" and is_in_view(tab, ".report header", height)
  }

  turn_wheel(tab, -700.0)
  expect words(tab, ".latest h3 span") == "At the far flower"
}
