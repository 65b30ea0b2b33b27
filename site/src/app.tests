import test_tabs { BrowserTab, css, open_tab, wait }
import ./playing { click_in, open_game, tap_in }

with test_tabs

type Press = mouse | finger | keyboard

// Presses the page's nth control or surface. Tab stops short of leaving the page, which would
// pause.
fn press_nth(tab: BrowserTab, press: Press, index: Int) {
  match press {
    :mouse => click_in(tab, tab.bounding_boxes(pressable())[index])
    :finger => tap_in(tab, tab.bounding_boxes(pressable())[index])
    :keyboard => {
      tab.focus("Sound")
      for _ in 0..index % tab.count(css("button:enabled, a")) { tab.press("shift+tab") }
      tab.press("enter")
    }
  }
}

fn pressable() -> Text { css("button, a, h1, .stage") }

test "no single press throws away the player's batch, while it's sorted or counted back in" {
  set_time_limit(120s)
  press = each(Press.all)
  is_counting_in = each(false, true)
  tab = open_game()
  tab.click("Start sorting")
  wait(3s)
  for index in 0..tab.count(pressable()) {
    tab.press("escape")
    tab.click("Carry on")
    if not is_counting_in { wait(2s) }
    press_nth(tab, press, index)

    // A new batch would have 9 to post, and be waiting to start.
    expect tab.texts(css(".waiting")) != ["9"]
    expect tab.texts(css("#main-button")) is ["Pause"] | ["Carry on"]
  }
}

test "random clicks and keys don't break the page" {
  set_time_limit(120s)
  open_tab("/").run_random_steps(40)
}
