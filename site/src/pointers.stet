// How a mouse or a finger holds the lever, on the lever itself or on the chutes.
import browser
import ./game { Surface }

// A mouse's left button, as an event's `button` and as its bit in `buttons`. A touch counts as it.
const left_button = 0
const left_button_bit = 1

// Pressing anywhere in this holds the lever. Presses and releases come by Stet's handlers, since
// the stamps on the browser's own events don't follow a page test's clock.
pub view Holdable(surface: Surface, children: view(), ...div) {
  fn set_grip(event: PointerEvent, is_gripping: Bool) {
    game.set_grip(:pointer(surface, event.id), is_gripping, event.time_stamp)
  }

  <TouchTarget
    ...
    on.mount={follow_moves(element, surface)}
    on.pointerdown={if event.button == left_button { set_grip(event, true) }}
    on.pointerup={set_grip(event, false)}
    on.pointercancel={set_grip(event, false)}
    on.pointerleave={set_grip(event, false)}
    on.contextmenu={event.prevent_default()}
  >
    children()
  </TouchTarget>
}

// This stands in for an `on.pointermove`. With one of those, Stet would follow a press on a button
// by way of copies of the events, which are stamped with the time that they were copied.
fn follow_moves(element: HTMLElement, surface: Surface) {
  // The element keeps a pointer even if it slides off. It can't keep one that has already gone.
  element.on_pointerdown(event => element.set_pointer_capture(event.pointer_id) catch _ {})

  // While another of a mouse's buttons is down, a press or a release of the left one is a move.
  element.on_pointermove(event => {
    if event.button != left_button { return }
    is_down = event.buttons & left_button_bit != 0
    game.set_grip(:pointer(surface, event.pointer_id), is_down, event.time_stamp)
  })
}

// If nothing under a touch listens for the mouse, the browser moves the touch to a button that's
// near. This listens, so that a touch at its edge stays in it.
pub view TouchTarget(children: view(), ...div) {<div ... on.mousedown={}>children()</div>}

// Keeps a click from taking the focus, so that Enter goes on pressing the main button.
pub fn leave_focus_alone(mouse_down: PointerEvent) { mouse_down.prevent_default() }
