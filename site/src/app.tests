import test_tabs { BrowserTab, css, open_tab, wait }
import ./playing { click_in, open_game, tap_in }

with test_tabs

test "the chutes, the buttons and the lever fit on the screen together" {
  set_time_limit(120s)
  (width, height) = each(
    (375, 553),
    (360, 640),
    (390, 664),
    (390, 740),
    (844, 390),
    (820, 1100),
    (1280, 800),
    (1920, 1000),
  )
  tab = open_tab("/")
  tab.resize(width, height)
  expect not tab.overflows_horizontally(css("html"))

  parts = tab.bounding_boxes(css(".picker, .board, .desk, .lever"))
  for index, part in parts {
    expect part.y + part.height <= F64(height)
    expect not parts[..index].any(other => other.overlaps(part))
  }
}

type Press = mouse | finger | keyboard

// Presses the page's nth control or surface. Tab stops short of leaving the page, which would
// pause.
fn press_nth(tab: BrowserTab, press: Press, index: Int) {
  match press {
    :mouse => click_in(tab, tab.bounding_boxes(pressable())[index])
    :finger => tap_in(tab, tab.bounding_boxes(pressable())[index])
    :keyboard => {
      tab.focus("Sound")
      for _ in 0..index % tab.count(css("button:enabled, a")) { tab.press("shift+tab") }
      tab.press("enter")
    }
  }
}

fn pressable() -> Text { css("button, a, h1, .stage") }

test "no single press throws away the player's batch, while it's sorted or counted back in" {
  set_time_limit(120s)
  press = each(Press.all)
  is_counting_in = each(false, true)
  tab = open_game()
  tab.click("Start sorting")
  wait(3s)
  for index in 0..tab.count(pressable()) {
    tab.press("escape")
    tab.click("Carry on")
    if not is_counting_in { wait(2s) }
    press_nth(tab, press, index)

    // A new batch would have 9 to post, and be waiting to start.
    expect tab.texts(css(".waiting")) != ["9"]
    expect tab.texts(css("#main-button")) is ["Pause"] | ["Carry on"]
  }
}

test "random clicks and keys don't break the page" {
  set_time_limit(120s)
  open_tab("/").run_random_steps(40)
}
