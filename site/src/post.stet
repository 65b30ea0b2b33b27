// The envelopes in flight, and the trays where some of them wait.
import ./curve { Point }
import ./emblems { Postmark, Seal }
import ./envelope { Envelope }
import ./game
import ./layout { Layout, width }
import ./tangle { Chute }
import ./trays { is_waiting, ms_before_tray, ms_traveled, wait_left, waiting_in }

const shown_in_tray = 3

// Waiting envelopes overlap, but not so far as to hide a seal.
const tray_step = 54.0

pub view Post(layout: Layout) {
  live now = game.current.now
  live loops = layout.tangle.loops()

  // The oldest is drawn last, so that it's on top.
  live moving = game.current.in_flight().reversed().filter(one => not is_waiting(one, @now))

  // An envelope that's going to wait slides in under the others, and any other passes over them.
  for chute in @loops key chute.id { <Tray layout={layout} chute={chute}/> }
  <Moving layout={layout} envelopes={@moving.filter(one => wait_left(one, @now) > 0)} now={@now}/>
  for chute in @loops key chute.id { <Pile layout={layout} chute={chute}/> }
  <Moving layout={layout} envelopes={@moving.filter(one => wait_left(one, @now) == 0)} now={@now}/>
}

fn position(layout: Layout, chute: Chute, ms: Int) -> Point {
  layout.curves[chute.id].at(F64(ms) / F64(chute.ms))
}

// The front of a tray is in the loop itself, and the rest reaches in from the wall.
fn tray_spot(layout: Layout, chute: Chute, steps_back: F64) -> Point {
  front = position(layout, chute, ms_before_tray(chute))
  front + Point(if front.x < width / 2.0 { tray_step } else { -tray_step }, 0) * steps_back
}

view Tray(layout: Layout, chute: Chute) {
  <g class="tray" transform="translate({tray_spot(layout, chute, 1.6).svg()})">
    <rect x="-119" y="-29" width="238" height="58" rx="8"/>
    <path d="M-119 16V21Q-119 29 -111 29H111Q119 29 119 21V16"/>
  </g>
}

view Pile(layout: Layout, chute: Chute) {
  live waiting = waiting_in(game.current, chute)
  live shown = @waiting[..min(@waiting.size, shown_in_tray)]

  <g class="pile" data-chute={chute.id}>
    for rank, envelope in reverse @shown key envelope.invitation.household {
      <Letter envelope={envelope} at={tray_spot(layout, chute, F64(rank))} tilt={0.0}/>
    }
    <g transform="translate({tray_spot(layout, chute, 3.2).svg()})">
      if @waiting.size > shown_in_tray {
        <text class="others" y="11">"+{@waiting.size - shown_in_tray}"</text>
      } else {
        <text class="label" y="5">"TRAY"</text>
      }
    </g>
  </g>
}

view Moving(layout: Layout, envelopes: [Envelope], now: Int) {
  for envelope in envelopes key envelope.invitation.household {
    <Letter
      envelope={envelope}
      at={position(layout, envelope.chute, ms_traveled(envelope, now))}
      tilt={(F64(now - envelope.invitation.posted_at) / 260.0).sin() * 13.0}
    />
  }
}

view Letter(envelope: Envelope, at: Point, tilt: F64) {
  live household = envelope.invitation.household

  <g class="letter" data-for={@household.name} transform="translate({at.svg()})">
    <g transform="rotate({tilt.to_fixed(1)})">
      <rect class="shade" x="-31" y="-20" width="66" height="48" rx="6"/>
      <rect
        class="paper"
        x="-31"
        y="-23"
        width="62"
        height="46"
        rx="4"
        stroke={@household.home.color}
      />
      <path class="flap" d="M-29 -21L0 0L29 -21"/>
      <Seal house={@household.home} radius={14.0} y={-6.0}/>
      <text y="19">{@household.surname}</text>
      if envelope.has_looped() { <Postmark x={14.0} y={-6.0}/> }
    </g>
  </g>
}
