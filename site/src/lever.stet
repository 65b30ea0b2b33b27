// The one lever.
import ./game
import ./pointers { Holdable, leave_focus_alone }

pub view Lever() {
  <Holdable surface={:lever} class="lever-mount" on.mousedown={leave_focus_alone(event)}>
    <button
      class="plain lever"
      aria-label="Lever"
      aria-pressed={game.is_held}
      on.keydown.enter={game.set_grip(:key(event.key), true, event.time_stamp)}
    >
      <svg viewBox="-100 -118 200 132" aria-hidden="true">
        <path class="scale" d="M-57 -57A80 80 0 0 1 57 -57"/>
        <g class="arm">
          <rect x="-5" y="-84" width="10" height="84" rx="4"/>
          <circle class="knob" cy="-94" r="21"/>
          <circle class="shine" cx="-7" cy="-101" r="5"/>
        </g>
        <path class="base" d="M-38 0A38 38 0 0 1 38 0H58V12H-58V0Z"/>
        <circle class="bolt" cy="-12" r="7"/>
      </svg>
      <span class="words">
        <strong>
          if game.is_held { "Held" } else { "Released" }
        </strong>
        <span>
          "Hold "
          <span class="for-keys"><kbd>"Space"</kbd> ", or press "</span>
          "here or on the chutes"
        </span>
      </span>
    </button>
  </Holdable>
}
