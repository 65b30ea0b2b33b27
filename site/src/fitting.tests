// That the page fits its window, on phones and on laptops.
import test_tabs { BoundingBox, BrowserTab, css, open_blank_tab, open_tab, wait }
import ./playing { is_seated }

with test_tabs

fn is_within(box: BoundingBox, width: Int, height: Int) -> Bool {
  box.x >= 0.0
    and box.x + box.width <= F64(width)
    and box.y >= 0.0
    and box.y + box.height <= F64(height)
}

// Resizes the window, and expects all that a player needs to be wholly in it, with no overlap.
fn expect_to_fit(tab: BrowserTab, width: Int, height: Int) {
  tab.resize(width, height)
  expect not tab.overflows_horizontally(css("html"))

  panels = tab.bounding_boxes(css(".picker, .stage, .desk, .lever"))
  parts = tab.bounding_boxes(css(".picker button, .desk h2, .tally div, .buttons button, .words"))
  expect panels.size == 4 and parts.size == 12
  for boxes in [panels, parts] {
    for index, box in boxes {
      expect is_within(box, width, height)
      expect not boxes[..index].any(other => other.overlaps(box))
    }
  }

  expect tab.bounding_box("Lever").height >= 44.0
}

test "the chutes, the buttons and the lever fit on the screen together" {
  set_time_limit(120s)
  (width, height) = each((390, 740), (844, 390), (820, 1100), (1280, 800), (1920, 1000))
  expect_to_fit(open_tab("/"), width, height)
}

// The card's buttons are taller on a touch screen, and the lever's words are longer without one.
fn open_with_results(has_touch: Bool) -> BrowserTab {
  tab = open_blank_tab()
  if has_touch { tab.add_touch_screen() }
  tab.visit("/")
  tab.click("Sound")
  tab.store(
    :local,
    "results",
    `{"best": {"elopement": 12, "village": 16, "garden": 20, "castle": 24, "royal": 24}}`,
  )
  tab.reload()
  tab.set_frame_rate(10)
  tab
}

fn expect_to_fit_phones(tab: BrowserTab) {
  for (width, height, chutes_width) in [(375, 553, 300.0), (360, 640, 344.0), (390, 664, 374.0)] {
    expect_to_fit(tab, width, height)
    expect tab.bounding_box(css(".board, .seating")).width >= chutes_width
    expect tab.count(css(".best")) == 5 and not tab.overflows_horizontally(css(".picker"))
    expect tab.is_visible("Released") and tab.has_text(css(".words"), "here or on the chutes")
    expect tab.count(css(".lever .arm")) == 1
  }
}

test "an ordinary phone shows everything in every phase, and keeps its chutes wide" {
  set_time_limit(120s)
  wedding = each("The Elopement", "The Royal Wedding")
  tab = open_with_results(has_touch: each(true, false))
  for button in [wedding, "Start sorting", "Pause", "Carry on"] {
    tab.click(button)
    expect_to_fit_phones(tab)
  }

  wait(70s)
  expect is_seated(tab)
  expect_to_fit_phones(tab)
}

test "everything fits in any upright window from 553 pixels high" {
  set_time_limit(120s)
  tab = open_with_results(has_touch: each(true, false))
  width = each(320, 360, 375, 390, 430, 540)
  tab.click("The Royal Wedding")
  for height in 553..=760 by 9 {
    expect_to_fit(tab, width, height)
    expect tab.bounding_box(css(".board")).width >= 300.0
  }
}

test "a window that's just tall enough keeps the full-size lever and chutes" {
  set_time_limit(120s)
  (width, height, has_touch) = each((360, 675, false), (390, 707, false), (390, 719, true))
  tab = open_with_results(has_touch)
  expect_to_fit(tab, width, height)
  expect tab.bounding_box("Lever").height > 90.0
  expect tab.bounding_box(css(".board")).width == F64(width - 16)
}

fn expect_settings_to_fit(tab: BrowserTab, width: Int, height: Int) {
  expect_to_fit(tab, width, height)
  others = tab.bounding_boxes(css("h1, .picker, .stage, .desk, .lever, .help li"))
  [hints, sound] = tab.bounding_boxes(css(".settings button")) else panic("there are two settings")
  expect not hints.overlaps(sound)
  for box in [hints, sound] {
    expect is_within(box, width, height) and not others.any(other => other.overlaps(box))
  }
}

fn expect_to_fit_laptops(tab: BrowserTab) {
  for (width, height) in [(1366, 657), (1280, 720), (1280, 600)] {
    expect_settings_to_fit(tab, width, height)
  }
}

test "a laptop shows the settings too, in every phase" {
  set_time_limit(120s)
  tab = open_with_results(has_touch: false)
  for button in [
    "The Royal Wedding",
    "Watch a perfect run",
    "My turn",
    "Start sorting",
    "Pause",
    "Carry on",
  ] {
    tab.click(button)
    expect_to_fit_laptops(tab)
  }

  wait(70s)
  expect is_seated(tab)
  expect_to_fit_laptops(tab)
}

test "the settings fit too in all sorts of wide windows, from 900 by 540" {
  set_time_limit(120s)
  tab = open_with_results(has_touch: each(true, false))
  tab.click("The Royal Wedding")
  for width in [900, 1099, 1100, 1440, 1920] {
    for height in 540..=860 by 40 { expect_settings_to_fit(tab, width, height) }
  }
}
