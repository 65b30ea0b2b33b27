// The garden at dusk, where the tables are set.
import math { pi }
import ./guests { Mailbox }
import ./layout { height, width }
import ./people { Newlyweds }

const horizon = 250.0

const party_colors: List<Literal> =
  Mailbox.all.filter(mailbox => mailbox.is_house()).map(house => house.color)

pub view Venue(is_cake_eaten: Bool) {
  <defs>
    <linearGradient id="dusk" x2="0" y2="1">
      <stop offset="0" stop-color="#2a2450"/>
      <stop offset="0.55" stop-color="#8a4470"/>
      <stop offset="1" stop-color="#f5a071"/>
    </linearGradient>
  </defs>
  <rect width={width} height={horizon} fill="url(#dusk)"/>
  for bush in 0..14 {
    <circle cx={bush * 60} cy={horizon} r={30 + bush * 7 % 16} fill="#1c4038"/>
  }
  <rect y={horizon} width={width} height={height - horizon} fill="#2a5a48"/>
  <ellipse cx="380" cy="302" rx="230" ry="24" fill="#387058"/>
  <Lanterns from={0.0}/>
  <Lanterns from={width}/>
  <Arch/>
  <g transform="translate(380 250) scale(1.25)"><Newlyweds/></g>
  <Cake is_eaten={is_cake_eaten}/>
}

// A string of lights, from one edge of the picture to the top of the arch.
view Lanterns(from: F64) {
  <path
    d="M{from} 110Q{(from + 380.0) / 2.0} 210 380 130"
    fill="none"
    stroke="#2a2038"
    stroke-width="1.5"
  />
  for bulb in 1..9 {
    along = F64(bulb) / 10.0
    <g
      fill="#ffe9a8"
      transform="translate({from + (380.0 - from) * along} {116.0 + (200.0 - 180.0 * along) * along})"
    >
      <circle r="12" opacity="0.22"/>
      <circle r="5"/>
    </g>
  }
}

view Arch() {
  <path
    d="M298 304V212A82 82 0 0 1 462 212V304"
    fill="none"
    stroke="#5f9c62"
    stroke-width="13"
    stroke-linecap="round"
  />
  for flower in 0..=12 {
    angle = F64(flower) * pi / 12.0
    <circle
      cx={380.0 + 82.0 * angle.cos()}
      cy={212.0 - 82.0 * angle.sin()}
      r="5.5"
      fill="#ffcf40"
      stroke={if flower % 2 == 0 { "white" } else { "#f58fc0" }}
      stroke-width="6"
    />
  }
}

view Cake(is_eaten: Bool) {
  <g class="cake" class.eaten={is_eaten} transform="translate(540 272)">
    <path d="M-36 0H36L40 34H-40Z" fill="#fbf3e2"/>
    if is_eaten {
      <path d="M-26 0V-18H-18Q-16 -8 -8 -10Q-6 -2 2 0ZM12 0v-3h4v3ZM22 0v-2h3v2Z" fill="#fbd3e0"/>
    } else {
      <path d="M-26 0V-18H-18V-34H-10V-48H10V-34H18V-18H26V0Z" fill="#fbd3e0"/>
      <path
        d="M-25 -17H25M-17 -33H17M-9 -47H9"
        stroke="white"
        stroke-width="4"
        stroke-linecap="round"
      />
      <circle cy="-53" r="4.5" fill="#e0475b"/>
    }
  </g>
}

pub view Confetti() {
  for piece in 0..60 {
    <rect
      class="confetti"
      x={piece * 137 % 750}
      y="-20"
      width="7"
      height="12"
      fill={party_colors[piece % party_colors.size]}
      style.animation-delay="{piece * 373 % 4000}ms"
    />
  }
}
