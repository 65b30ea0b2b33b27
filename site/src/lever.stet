// The one lever.
import browser
import ./game { Surface }

const main_button = 0

fn is_main_button_down(event: PointerEvent) -> Bool {
  mouse =
    browser.event_of(event.handle)?.as<MouseEvent>() else panic("a pointer event is a mouse event")
  mouse.buttons & 1 == 1
}

// Pressing anywhere in this holds the lever.
pub view Holdable(surface: Surface, children: view(), ...div) {
  // The pointers that went down here, which the element keeps even if they slide off it.
  var kept = Set<Int>()

  fn hold(event: PointerEvent) {
    game.take_hold(:pointer(surface, event.id), event.time_stamp)
  }

  fn release(event: PointerEvent) { game.let_go(:pointer(surface, event.id), event.time_stamp) }

  fn lose(event: PointerEvent) {
    @kept.swap_remove(event.id)
    release(event)
  }

  <div
    ...
    on.pointerdown={
      @kept.add(event.id)
      if event.button == main_button { hold(event) }
    }
    // While another of a mouse's buttons is down, a press or a release of the main one is a move.
    on.pointermove={
      if event.button != main_button { return }
      if is_main_button_down(event) { hold(event) } else { release(event) }
    }
    on.pointerleave={if not @kept.has(event.id) { release(event) }}
    on.pointerup={lose(event)}
    on.pointercancel={lose(event)}
    on.contextmenu={event.prevent_default()}
  >
    children()
  </div>
}

pub view Lever() {
  <Holdable surface={:lever} class="lever-mount">
    <button
      class="plain lever"
      aria-label="Lever"
      aria-pressed={game.is_held}
      // A click doesn't take the focus, so that Enter goes on pressing the main button.
      on.mousedown={event.prevent_default()}
      on.keydown.enter={game.take_hold(:key(event.key), event.time_stamp)}
    >
      <svg viewBox="-100 -118 200 132" aria-hidden="true">
        <path class="scale" d="M-57 -57A80 80 0 0 1 57 -57"/>
        <g class="arm">
          <rect x="-5" y="-84" width="10" height="84" rx="4"/>
          <circle class="knob" cy="-94" r="21"/>
          <circle class="shine" cx="-7" cy="-101" r="5"/>
        </g>
        <path class="base" d="M-38 0A38 38 0 0 1 38 0H58V12H-58V0Z"/>
        <circle class="bolt" cy="-12" r="7"/>
      </svg>
      <span class="words">
        <strong>
          if game.is_held { "Held" } else { "Released" }
        </strong>
        <span>
          "Hold "
          <span class="for-keys"><kbd>"Space"</kbd> ", or press "</span>
          "here or on the chutes"
        </span>
      </span>
    </button>
  </Holdable>
}
