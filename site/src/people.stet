// The people in the seating picture. Each is drawn from the chest up, standing on the origin.

const skins: List<Literal> = ["#8d5a3b", "#f6d0b0", "#c68a5b", "#6b4230", "#e8b58c"]

const hair_colors: List<Literal> = [
  "#2b2024", "#7a4524", "#cfcac4", "#1c1618", "#b9562b", "#40291d", "#d9a848",
]

const hairstyles: List<Text> = [
  "M-13 -38Q-15 -54 0 -53Q15 -54 13 -38Q11 -47 4 -46Q-8 -43 -11 -45Z",
  "M-10 -23Q-18 -22 -16 -36Q-15 -54 0 -53Q15 -54 16 -36Q18 -22 10 -23Q15 -40 2 -46Q-15 -40 -10 -23Z",
  "M-13 -38Q-14 -50 -5 -52A7 7 0 1 1 5 -52Q14 -50 13 -38Q8 -44 0 -46Q-8 -44 -13 -38Z",
  "M-12 -34A7 7 0 0 1 -14 -47A8 8 0 0 1 -5 -55A8 8 0 0 1 7 -55A8 8 0 0 1 14 -46A7 7 0 0 1 12 -34Q11 -46 0 -45Q-11 -46 -12 -34Z",
]

// `look` picks a skin, a hair color and a hairstyle. Anything else that they wear is `children`.
view Person(look: Int, x: F64, clothes: Literal, children: view()) {
  <g class="person" transform="translate({x} 0)">
    <path d="M-17 0Q-18 -24 0 -25Q18 -24 17 0Z" fill={clothes}/>
    <circle cy="-37" r="13" fill={skins[look % skins.size]}/>
    <path d={hairstyles[look % hairstyles.size]} fill={hair_colors[look % hair_colors.size]}/>
    <path
      d="M-5 -38v1M5 -38v1M-4 -31q4 4 8 0"
      fill="none"
      stroke="#24140f"
      stroke-width="2"
      stroke-linecap="round"
    />
    children()
  </g>
}

view BowTie() {
  <path d="M-7 -23L0 -6L7 -23Z" fill="white"/>
  <path d="M-6 -23v6l12 -6v6Z" fill="#33262a"/>
}

view Pearls() {
  <path
    d="M-8 -21Q0 -10 8 -21"
    fill="none"
    stroke="white"
    stroke-width="3"
    stroke-dasharray="0 4"
    stroke-linecap="round"
  />
}

pub view Guests(look: Int, clothes: Literal) {
  for seat in 0..2 {
    own_look = look * 3 + seat
    <Person look={own_look} x={F64(seat * 38 - 19)} clothes={clothes}>
      if own_look % 4 is 1 | 2 { <Pearls/> } else { <BowTie/> }
    </Person>
  }
}

// Someone who opened another household's post, and hopes that nobody will notice.
pub view Stranger(look: Int, clothes: Literal) {
  <Person look={look * 4} x={-19.0} clothes={clothes}>
    <g class="disguise" fill="#1c1618">
      <path d="M-19 -45h38v-4h-7l-2 -13h-20l-2 13h-7Z" fill="#c9a66b"/>
      for x in [-6, 6] {
        <circle cx={x} cy="-39" r="5.5" fill="white" stroke="#1c1618" stroke-width="1.5"/>
        <circle cx={x + 2} cy="-39" r="2"/>
      }
      <path d="M0 -33Q6 -34 14 -30Q7 -23 0 -29Q-7 -23 -14 -30Q-6 -34 0 -33Z" fill="#e8792b"/>
    </g>
  </Person>
}

// These two are drawn in full, with their feet 44 units below the origin.
pub view Newlyweds() {
  <path d="M-17 -55Q-42 -48 -44 6H-17Z" fill="white" opacity="0.55"/>
  <path d="M0 -1H34L30 44H20L17 14L14 44H4Z" fill="#5a6f9e"/>
  <path d="M-34 -1H0L9 44H-47Z" fill="white"/>
  <Person look={0} x={17.0} clothes="#5a6f9e"><BowTie/></Person>
  <Person look={74} x={-17.0} clothes="white">
    <path d="M6 -4h0M13 -6h0M10 2h0" stroke="#e0475b" stroke-width="9" stroke-linecap="round"/>
  </Person>
}
