// Helpers for the page tests. Most of them know only what the page shows.
import test_tabs { BoundingBox, BrowserTab, css, open_tab, wait }
import ./curve { Point }
import ./scheduler { Shuffle, schedule }
import ./shuffles { Shuffles }
import ./slips { lever_moves }
import ./weddings { Wedding }

pub const countdown = 1800ms

// Sound needs a real browser, which is slower, so most tests turn it off.
pub fn open_game(has_sound: Bool = false) -> BrowserTab {
  tab = open_tab("/")
  if not has_sound {
    tab.click("Sound")
    tab.reload()
  }

  tab.set_frame_rate(10)
  tab
}

pub data OneShuffle { shuffle: Shuffle }

pub OneShuffle is Shuffles {
  fn pick(self) -> Shuffle { @shuffle }
}

pub fn is_held(tab: BrowserTab) -> Bool { tab.attribute("Lever", "aria-pressed") == "true" }

// Whether the seating picture is showing.
pub fn is_seated(tab: BrowserTab) -> Bool { tab.count(css(".seating")) == 1 }

// The numbers that are delivered, astray and still to go.
pub fn tally(tab: BrowserTab) -> List<Text> { tab.texts(css(".tally dd")) }

// The surnames on the envelopes in flight, with the oldest first.
pub fn in_flight(tab: BrowserTab) -> List<Text> { tab.texts(css(".letter text")).reversed() }

pub fn letter(surname: Str) -> Text { ".letter[data-for={surname.lower_ascii()}]" }

pub fn place_of(tab: BrowserTab, selector: Str) -> Point {
  transform = tab.attribute(css(selector), "transform") else panic("it has no transform")
  numbers = transform
    .replace("translate(", "")
    .replace(")", "")
    .split(' ')
    .list()
    .filter_map(word => word.to_float())
  Point(numbers[0], numbers[1])
}

// These press whatever is in the middle of a box, where `click` and `tap` would wait for a disabled
// control.
pub fn click_in(tab: BrowserTab, box: BoundingBox) {
  tab.point_at(css("main"), box.x + box.width / 2.0, box.y + box.height / 2.0)
  tab.pointer_down()
  tab.pointer_up()
}

pub fn tap_in(tab: BrowserTab, box: BoundingBox) {
  tab.finger_down(css("main"), box.x + box.width / 2.0, box.y + box.height / 2.0)
  tab.finger_up()
}

pub fn set_lever(tab: BrowserTab, wants_held: Bool) {
  if wants_held == is_held(tab) { return }
  if wants_held { tab.key_down("space") } else { tab.key_up("space") }
}

// All the ways to hold the lever.
pub type Hand =
  | space
  | enter
  | mouse_on_lever
  | mouse_on_chutes
  | finger_on_lever
  | finger_on_chutes

pub fn move_lever(tab: BrowserTab, hand: Hand, is_held: Bool) {
  match (hand, is_held) {
    (:space, true) => tab.key_down("space")
    (:space, false) => tab.key_up("space")
    (:enter, true) => {
      tab.focus("Lever")
      tab.key_down("enter")
    }
    (:enter, false) => tab.key_up("enter")
    (:mouse_on_lever | :mouse_on_chutes, true) => {
      tab.hover(if hand == :mouse_on_lever { "Lever" } else { css(".board") })
      tab.pointer_down()
    }
    (:mouse_on_lever | :mouse_on_chutes, false) => tab.pointer_up()
    (:finger_on_lever, true) => tab.finger_down("Lever", 50.0, 50.0)
    (:finger_on_lever, false) => tab.finger_up()
    (:finger_on_chutes, true) => tab.finger_down(css(".board"), 300.0, 300.0)
    (:finger_on_chutes, false) => tab.cancel_touch()
  }
}

// The game's clock starts, and moves on, only at a frame or an input. Letting go of any key brings
// it up to date, and this one does nothing else.
pub fn nudge_clock(tab: BrowserTab) { tab.press("x") }

// Ends a pause, and waits out the countdown.
pub fn carry_on(tab: BrowserTab) {
  tab.click("Carry on")
  wait(countdown)
}

// Starts the wedding's shuffle 0, and plays it up to `until` with the lever right at each gate,
// except at these slips.
pub fn start_with_slips(tab: BrowserTab, slips: [Int], until: Int, wedding: Wedding = :elopement) {
  tab.click(wedding.title)
  tab.click("Start sorting")
  nudge_clock(tab)
  var now = 0
  for move in lever_moves(schedule(wedding, 0), slips, until) {
    set_lever(tab, move.is_held)
    wait(Duration.from_ms(move.at - now))
    now = move.at
  }

  wait(Duration.from_ms(until - now))
}

// Puts the lever where the next hint says, if there is one.
pub fn follow_hint(tab: BrowserTab) {
  if tab.texts(css(".hint.next")) is [advice] { set_lever(tab, advice == "HOLD") }
}

// Plays as someone who glances at the hints five times a second.
pub fn follow_hints(tab: BrowserTab, until: fn() -> Bool) {
  while not until() {
    follow_hint(tab)
    wait(200ms)
  }
}
