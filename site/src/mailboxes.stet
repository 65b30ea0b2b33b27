// The row of mailboxes at the foot of the machine.
import ./animals { Goat, Goose }
import ./curve { Point }
import ./emblems { Seal }
import ./game
import ./guests { Mailbox }

const receipt_ms = 900

pub view MailboxFront(mailbox: Mailbox, at: Point) {
  live just_landed =
    game.current.post_in(mailbox).filter(envelope => game.current.now - envelope.due < receipt_ms)

  <g class="mailbox" data-mailbox={mailbox.name} transform="translate({at.svg()})">
    if mailbox.is_house() { <House house={mailbox}/> } else { <Hutch animal={mailbox}/> }
    <text class="title" y="88">{mailbox.title}</text>
    for envelope in @just_landed key envelope.invitation.household {
      <Receipt is_right={envelope.is_delivered()}/>
    }
  </g>
}

view Receipt(is_right: Bool) {
  <g class="receipt" class.right={is_right}>
    <circle r="18"/>
    <path d={if is_right { "M-8 0L-2 7L9 -6" } else { "M-7 -7L7 7M7 -7L-7 7" }}/>
  </g>
}

// A window lights up for each household that has its invitation.
view House(house: Mailbox) {
  live delivered = game.current.post_in(house).count(envelope => envelope.is_delivered())

  <path class="walls" d="M-37 4L0 -16L37 4V68H-37Z"/>
  <path class="roof" d="M-40 5L0 -17L40 5" stroke={house.color}/>
  <Seal house={house} radius={20.0} y={22.0}/>
  for index in 0..house.households().size {
    <rect
      class="window"
      class.lit={index < @delivered}
      x={-30 + 16 * Int(index)}
      y="48"
      width="12"
      height="15"
      rx="2"
    />
  }
}

view Hutch(animal: Mailbox) {
  <path class="hutch" d="M-33 68V4Q-33 -18 0 -18Q33 -18 33 4V68Z"/>
  <g transform="translate(0 50)">
    if animal == :goose { <Goose/> } else { <Goat/> }
  </g>
  <rect class="door" x="-33" y="46" width="66" height="22"/>
}
