// The picture of who turned up.
import ./animals { Goat, Goose }
import ./curve { Point }
import ./emblems { Postmark, Seal }
import ./guests { Mailbox }
import ./layout { height, width }
import ./people { Guests, Stranger }
import ./round { Round }
import ./turnout { Place, banquets, headline, second_post_note, verdict }
import ./venue { Confetti, Venue }

pub view Seating(sorted: Round) {
  live tables = banquets(sorted)

  <svg class="seating" viewBox="0 0 {width} {height}" role="group" aria-label="Who turned up">
    <Venue is_cake_eaten={not sorted.post_in(:goat).is_empty()}/>
    <text class="headline" x="380" y="58">{headline(sorted)}</text>
    <text class="verdict" x="380" y="94">{verdict(sorted)}</text>
    if second_post_note(sorted) is some(note) { <SecondPost note={note}/> }
    for index, banquet in @tables {
      <Table house={banquet.house} places={banquet.places} at={table_spot(index, @tables.size)}/>
    }
    if sorted.astray_count() == 0 { <Confetti/> }
  </svg>
}

// This card stands on the lawn, and explains the postmarks on the others.
view SecondPost(note: Str) {
  <g class="second-post" transform="translate(150 282)">
    <rect class="name-card" x="-136" y="-18" width="272" height="36" rx="3"/>
    <Postmark x={-127.0} y={1.0}/>
    <text x="14" y="7">{note}</text>
  </g>
}

// Tables stand in pairs, and an odd one goes in the middle.
fn table_spot(index: Int, count: Int) -> Point {
  x = if index % 2 == 1 { 566 } else if index == count - 1 { 380 } else { 194 }
  y = if count <= 4 { 445 + index / 2 * 210 } else { 396 + index / 2 * 164 }
  Point(F64(x), F64(y))
}

view Table(house: Mailbox, places: [Place], at: Point) {
  <g class="banquet" data-house={house.name} transform="translate({at.svg()})">
    <ellipse class="shade" cy="82" rx="182" ry="9"/>
    <path class="cloth" d="M-171 0H171L175 82H-175Z"/>
    <path d="M-174 56H174L175 82H-175Z" fill={house.color} opacity="0.3"/>
    <Seal house={house} radius={10.0} x={-66.0} y={69.0}/>
    <Seal house={house} radius={10.0} x={66.0} y={69.0}/>
    <text class="house" y="75">{house.title}</text>
    for index, place in places { <Setting place={place} x={Int(index) * 84 - 126}/> }
  </g>
}

// A household's two chairs and its place card.
view Setting(place: Place, x: Int) {
  live look = Int(place.household)
  live card_height = if place.came_by_second_post { 42 } else { 24 }

  <g
    class="place"
    class.missed={place.sitter != :invited}
    data-for={place.household.name}
    role="img"
    transform="translate({x} 0)"
  >
    <title>{place.story()}</title>
    <path
      class="chairs"
      d="M-32 0V-22A13 13 0 0 1 -6 -22V0M-19 0V-34M6 0V-22A13 13 0 0 1 32 -22V0M19 0V-34"
    />
    match place.sitter {
      :invited => <Guests look={@look} clothes={place.household.home.color}/>
      :neighbor(house) => {
        <Stranger look={@look} clothes={house.color}/>
        <Seal house={house} radius={11.0} x={19.0} y={-17.0}/>
      }
      :goose => <g transform="translate(-19 0)"><Goose/></g>
      :goat => <g transform="translate(-19 0)"><Goat/></g>
      :nobody => {}
    }
    <path class="plates" d="M-29 2H-9M9 2H29"/>
    <rect class="name-card" x="-33" y="11" width="66" height={@card_height} rx="2"/>
    <text class="surname" y="29">{place.household.surname}</text>
    if place.came_by_second_post { <Postmark x={-10.0} y={43.0}/> }
    <text class="instead" y="50">{instead(place.sitter)}</text>
  </g>
}

table instead(sitter: turnout.Sitter) -> Str {
  :neighbor(_) => "a stranger"
  :goose       => "a goose"
  :goat        => "a goat"
  else         => ""
}
