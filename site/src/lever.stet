// The one lever.
import browser
import ./game { Surface }

const main_button = 0

// Pressing anywhere in this holds the lever.
pub view Holdable(surface: Surface, children: view(), ...div) {
  fn hold(id: Int, stamp: F64) { game.take_hold(:pointer(surface, id), stamp) }
  fn release(id: Int, stamp: F64) { game.let_go(:pointer(surface, id), stamp) }

  // An `on.pointermove` would have Stet do this. But it follows a press on a button by way of
  // copies of the events, which are stamped with the time that they were copied.
  fn follow_pointers(element: HTMLElement) {
    // The element keeps a pointer even if it slides off. It can't keep one that has already gone.
    element.on_pointerdown(event => element.set_pointer_capture(event.pointer_id) catch _ {})

    // While another of a mouse's buttons is down, a press or a release of the main one is a move.
    element.on_pointermove(event => {
      if event.button != main_button { return }
      (id, stamp) = (event.pointer_id, event.time_stamp)
      if event.buttons & 1 == 1 { hold(id, stamp) } else { release(id, stamp) }
    })
  }

  <div
    ...
    on.mount={follow_pointers(element)}
    on.pointerdown={if event.button == main_button { hold(event.id, event.time_stamp) }}
    on.pointerup={release(event.id, event.time_stamp)}
    on.pointercancel={release(event.id, event.time_stamp)}
    on.pointerleave={release(event.id, event.time_stamp)}
    // If nothing under a touch listens for the mouse, the browser moves it to a button that's near.
    on.mousedown={}
    on.contextmenu={event.prevent_default()}
  >
    children()
  </div>
}

pub view Lever() {
  // A click doesn't take the focus, so that Enter goes on pressing the main button.
  <Holdable surface={:lever} class="lever-mount" on.mousedown={event.prevent_default()}>
    <button
      class="plain lever"
      aria-label="Lever"
      aria-pressed={game.is_held}
      on.keydown.enter={game.take_hold(:key(event.key), event.time_stamp)}
    >
      <svg viewBox="-100 -118 200 132" aria-hidden="true">
        <path class="scale" d="M-57 -57A80 80 0 0 1 57 -57"/>
        <g class="arm">
          <rect x="-5" y="-84" width="10" height="84" rx="4"/>
          <circle class="knob" cy="-94" r="21"/>
          <circle class="shine" cx="-7" cy="-101" r="5"/>
        </g>
        <path class="base" d="M-38 0A38 38 0 0 1 38 0H58V12H-58V0Z"/>
        <circle class="bolt" cy="-12" r="7"/>
      </svg>
      <span class="words">
        <strong>
          if game.is_held { "Held" } else { "Released" }
        </strong>
        <span>
          "Hold "
          <span class="for-keys"><kbd>"Space"</kbd> ", or press "</span>
          "here or on the chutes"
        </span>
      </span>
    </button>
  </Holdable>
}
