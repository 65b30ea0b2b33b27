// Each house has a shape as well as a color, so that nobody has to tell them apart by color alone.
import ./guests { Mailbox }

// Each shape is about 20 units across, and centered on the origin.
table outline(mailbox: Mailbox) -> Str {
  :heart  => "M0 9C-14 -1 -9 -10 -4 -9Q-1 -8 0 -5Q1 -8 4 -9C9 -10 14 -1 0 9Z"
  :sun    => "M-5 0a5 5 0 1 0 10 0a5 5 0 1 0 -10 0M-2 -6.5l2 -4.5 2 4.5ZM-2 6.5l2 4.5 2 -4.5ZM-6.5 -2l-4.5 2 4.5 2ZM6.5 -2l4.5 2 -4.5 2ZM3 -6l5 -2 -2 5ZM-3 -6l-5 -2 2 5ZM3 6l5 2 -2 -5ZM-3 6l-5 2 2 -5Z"
  :leaf   => "M9 -9C10 4 3 10 -5 7L-8 10L-10 8L3 -3L-7 4C-10 -4 -3 -10 9 -9Z"
  :anchor => "M-1.5 -5A3.2 3.2 0 1 1 1.5 -5V-4H5V-1.5H1.5V6Q5 6 6 3L4 2L10 -1Q10 8 0 10.5Q-10 8 -10 -1L-4 2L-6 3Q-5 6 -1.5 6V-1.5H-5V-4H-1.5Z"
  :moon   => "M1 -9.5A9.5 9.5 0 1 0 9 3.5A7.8 7.8 0 0 1 1 -9.5Z"
  :star   => "M0 -10.5L3 -3.8L10.3 -3L4.8 1.9L6.4 9L0 5.3L-6.4 9L-4.8 1.9L-10.3 -3L-3 -3.8Z"
  else    => ""
}

// A house's wax seal, for use inside an <svg>.
pub view Seal(house: Mailbox, radius: F64, x: F64 = 0.0, y: F64 = 0.0) {
  <g class="seal" data-house={house.name} transform="translate({x} {y}) scale({radius / 14.0})">
    <circle r="14" fill={house.color}/>
    <path d={outline(house)} fill={if house is :sun | :star { "#4a2a1c" } else { "white" }}/>
  </g>
}

// The mark of an envelope that has been round a loop. It's 20 units wide, from `x`.
pub view Postmark(x: F64, y: F64) {
  <path
    class="postmark"
    d="M0 -6q5 -4 10 0t10 0M0 0q5 -4 10 0t10 0M0 6q5 -4 10 0t10 0"
    transform="translate({x} {y})"
    fill="none"
    stroke="#23585c"
    stroke-width="2"
  />
}
