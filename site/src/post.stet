// The envelopes in flight.
import ./curve { Point }
import ./emblems { Seal }
import ./envelope { Envelope }
import ./game
import ./layout { Layout }

pub view Post(plan: Layout) {
  live now = game.current.now

  // The oldest is drawn last, so that it's on top.
  for envelope in game.current.in_flight().reversed() key envelope.invitation.household {
    <Letter plan={plan} envelope={envelope} now={@now}/>
  }
}

fn position(plan: Layout, envelope: Envelope, now: Int) -> Point {
  plan.curves[envelope.chute.id].at(1.0 - F64(envelope.due - now) / F64(envelope.chute.ms))
}

view Letter(plan: Layout, envelope: Envelope, now: Int) {
  live household = envelope.invitation.household
  live tilt = (F64(now - envelope.invitation.posted_at) / 260.0).sin() * 13.0

  <g
    class="letter"
    data-for={@household.name}
    transform="translate({position(plan, envelope, now).svg()})"
  >
    <g transform="rotate({@tilt.to_fixed(1)})">
      <rect class="shade" x="-31" y="-20" width="66" height="48" rx="6"/>
      <rect
        class="paper"
        x="-31"
        y="-23"
        width="62"
        height="46"
        rx="4"
        stroke={@household.home.color}
      />
      <path class="flap" d="M-29 -21L0 0L29 -21"/>
      <Seal house={@household.home} radius={14.0} y={-6.0}/>
      <text y="19">{@household.surname}</text>
      if envelope.has_looped() {
        <path class="postmark" d="M14 -12q5 -4 10 0t10 0M14 -6q5 -4 10 0t10 0M14 0q5 -4 10 0t10 0"/>
      }
    </g>
  </g>
}
