// The two who weren't invited. Each is drawn from the chest up, standing on the origin.

pub view Goose() {
  <g class="goose" stroke="#8b8f94" stroke-width="1" stroke-linejoin="round">
    <path
      d="M-18 0Q-18 -17 -5 -18Q-2 -28 -7 -39A9.5 9.5 0 1 1 6 -36Q9 -26 8 -17Q17 -12 16 0Z"
      fill="white"
    />
    <path d="M8 -48L23 -42L8 -38Z" fill="#f28c28" stroke="#c56a12"/>
    <circle cx="3" cy="-46" r="1.6" fill="#222" stroke="none"/>
    <path d="M2 -22l-8 -4v8l16 -8v8Z" fill="#a8324a" stroke="none"/>
  </g>
}

pub view Goat() {
  <g class="goat" stroke="#86745c" stroke-width="1" stroke-linejoin="round">
    <path d="M-16 0Q-16 -22 0 -24Q16 -22 16 0Z" fill="#cdbb9f"/>
    <path d="M-7 -43Q-8 -53 -15 -56Q-3 -57 -2 -44ZM7 -43Q8 -53 15 -56Q3 -57 2 -44Z" fill="#8f7a5a"/>
    <path
      d="M-8 -42Q-18 -44 -21 -34Q-13 -33 -8 -37ZM8 -42Q18 -44 21 -34Q13 -33 8 -37Z"
      fill="#cdbb9f"
    />
    <path d="M-4 -19L0 -7L4 -19Z" fill="white"/>
    <path d="M-10 -39Q-9 -47 0 -47Q9 -47 10 -39L6 -20Q0 -15 -6 -20Z" fill="#eadfc9"/>
    <path d="M-7 -36h4M3 -36h4M-2 -24l2 2 2 -2" fill="none" stroke="#222" stroke-width="1.6"/>
  </g>
}
