// A browser sends no click for a tap that shares the screen with another finger, and the player
// often has one on the lever. This sends those clicks, for every button.
import browser

// Whether a second finger has come down since the screen was last clear.
var is_shared = false

// The button that each finger came down on, for as long as lifting it would press that button.
var taps = Map<Int, HTMLButtonElement>()

pub fn listen_to_fingers() {
  window.on_touchstart(event => come_down(event), passive: true)
  window.on_touchend(event => lift(event))

  // The browser has taken the fingers over, to scroll or to zoom.
  window.on_pointercancel(_ => @taps.clear())
}

fn come_down(event: TouchEvent) {
  @is_shared = event.touches.size > 1
  for touch in event.changed_touches {
    @taps.swap_remove(touch.identifier)
    if button_under(touch) is some(button) { @taps[touch.identifier] = button }
  }

  // A finger that rests on a disabled button mustn't press it once another has paused the game.
  @taps.retain((_, button) => not button.disabled)
}

fn lift(event: TouchEvent) {
  for touch in event.changed_touches {
    button = @taps.swap_remove(touch.identifier) else continue
    if not @is_shared or button_under(touch) != button { continue }

    // If a browser would have sent a click of its own, this stops that one.
    event.prevent_default()
    press(button)
  }
}

fn button_under(touch: Touch) -> HTMLButtonElement? {
  document.element_from_point(touch.client_x, touch.client_y)?.closest("button")
}

action press(button: HTMLButtonElement) {
  overlap if running

  await button.click()
}
