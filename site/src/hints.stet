// Warnings of what's about to reach a gate.
import ./arrivals { upcoming, warning_ms }
import ./game
import ./layout { Layout }
import ./saved

// A ring closes on a gate as an envelope nears it. With hints on, the next two gates say what to
// do.
pub view Hints(layout: Layout) {
  for rank, arrival in upcoming(game.current) key (arrival.household, arrival.gate) {
    distance = F64(arrival.cue.at - game.current.now) / F64(warning_ms)
    color = arrival.household.home.color
    advice = if arrival.cue.is_held { "hold" } else { "let go" }
    <g class="arrival" transform="translate({layout.places[arrival.gate].svg()})">
      // A ring on a later gate would give the route away, even with hints off.
      if arrival.is_nearest {
        <circle
          r={(28.0 + 46.0 * distance).to_fixed(1)}
          stroke={color}
          opacity={(1.0 - distance).to_fixed(2)}
        />
      }
      if saved.shows_hints and rank == 0 {
        <g class="hint next">
          <rect x="-48" y="38" width="96" height="32" rx="16" stroke={color}/>
          <text y="61">{advice.upper_ascii()}</text>
        </g>
      }
      if saved.shows_hints and rank == 1 {
        <g class="hint later">
          <rect x="-48" y="73" width="96" height="24" rx="12" stroke={color}/>
          <text y="90">"then {advice}"</text>
        </g>
      }
    </g>
  }
}
