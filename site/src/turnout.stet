// Who comes to the wedding: whoever got the invitation.
import ./envelope { Envelope }
import ./guests { Household, Mailbox }
import ./round { Round }
import ./weddings { Wedding }

pub type Sitter = invited | neighbor(Mailbox) | goose | goat | nobody

pub data Place { key household: Household, sitter: Sitter, came_by_second_post: Bool }

pub data Banquet { key house: Mailbox, places: List<Place> }

fn sitter_for(envelope: Envelope) -> Sitter {
  claim (result == :invited) == (envelope.landed_in == envelope.invitation.household.home)

  // Anyone else is there only because the invitation went to them.
  claim match result {
    :invited => true
    :neighbor(house) => envelope.landed_in == house and house != :goose and house != :goat
    :goose => envelope.landed_in == :goose
    :goat => envelope.landed_in == :goat
    :nobody => envelope.landed_in is none
  }

  mailbox = envelope.landed_in else return :nobody
  if mailbox == envelope.home() { return :invited }
  match mailbox {
    :goose => :goose
    :goat => :goat
    else => :neighbor(mailbox)
  }
}

spec fn was_invited(household: Household, round: Round) -> Bool {
  round.envelopes.any(envelope => envelope.invitation.household == household)
}

// The place is at its household's own table, and goes by where that household's invitation landed.
spec fn is_true_to(place: Place, house: Mailbox, round: Round) -> Bool {
  place.household.home == house and every envelope in round.envelopes {
    if envelope.invitation.household == place.household {
      place.sitter == sitter_for(envelope)
        and (place.sitter == :invited) == (envelope.landed_in == house)
        and place.came_by_second_post == (envelope.landed_in == house and envelope.turn is not none)
    }
  }
}

proof fn is_invited_once(household: Household, round: Round) {
  claim round.envelopes.count(one => one.invitation.household == household)
    == Int(was_invited(household, round))

  prove every size in 0..=round.envelopes.size {
    round.envelopes[..size].count(one => one.invitation.household == household)
      == Int(round.envelopes[..size].any(one => one.invitation.household == household))
  }
}

// The places at one house's table, in alphabetical order.
fn places_at(round: Round, house: Mailbox) -> List<Place> {
  claim every place in result { is_true_to(place, house, round) }
  claim every household: Household {
    result.count(place => place.household == household)
      == Int(household.home == house and was_invited(household, round))
  } by {
    is_invited_once(household, round)
  }

  round.envelopes
    .filter(envelope => envelope.home() == house)
    .map(envelope => Place {
      household: envelope.invitation.household,
      sitter: sitter_for(envelope),
      came_by_second_post: envelope.is_rescued(),
    })
    .sorted_by(place => place.household.surname)
}

spec fn place_count(tables: [Banquet], household: Household) -> Int {
  tables.sum(banquet => banquet.places.count(place => place.household == household))
}

// The whole seating picture, which has a table for each house that was invited.
pub fn banquets(round: Round) -> List<Banquet> {
  // Each household that was invited has exactly one place, and no other household has any.
  claim every household: Household {
    place_count(result, household) == Int(was_invited(household, round))
  }

  claim every banquet in result {
    not banquet.places.is_empty()
      and every place in banquet.places { is_true_to(place, banquet.house, round) }
  }

  var tables = List<Banquet>()
  for index, house in Mailbox.all {
    invariant every household: Household {
      place_count(tables, household)
        == Int(Int(household.home) < index and was_invited(household, round))
    }

    places = places_at(round, house)
    if not places.is_empty() { tables.push(Banquet { house, places }) }
  }

  tables
}

pub fn headline(round: Round) -> Text {
  spec came = round.envelopes.count(envelope => sitter_for(envelope) == :invited)
  claim result == "{came} of {round.batch.invitations.size} households came"

  "{round.delivered_count()} of {round.envelopes.size} households came"
}

pub fn second_post_note(round: Round) -> Text? {
  spec came = round.envelopes.count(one => sitter_for(one) == :invited and one.turn is not none)
  claim if came == 0 { result is none } else { result == "{came} came by second post" }

  rescued = round.envelopes.count(envelope => envelope.is_rescued())
  if rescued == 0 { none } else { "{rescued} came by second post" }
}

pub fn Place.story(self) -> Text {
  party = "the {@household.surname} household"
  match @sitter {
    :invited if @came_by_second_post => "The {@household.surname} household came, by second post."
    :invited => "The {@household.surname} household came."
    :neighbor(house) => "A stranger from {house.title} came instead of {party}."
    :goose => "A goose came instead of {party}."
    :goat => "A goat came instead of {party}."
    :nobody => "The invitation for {party} is still in the post."
  }
}

pub fn verdict(round: Round) -> Str {
  (geese, goats) = (round.post_in(:goose).size, round.post_in(:goat).size)
  astray = round.astray_count()
  if astray == 0 and round.envelopes.any(envelope => envelope.has_looped()) {
    return "Everyone came, even if the post took the scenic route."
  }

  if astray == 0 { return "Not an empty chair, and not a dry eye." }
  if (geese + goats) * 2 > round.envelopes.size { return "Legally speaking, this is now a farm." }
  if astray > round.delivered_count() { return "The couple are meeting a lot of new people." }
  if goats > 0 { return "Quite a day, until a goat found the cake." }
  if geese > 0 { return "Asked if anyone objected, a goose did." }
  "Nobody is going to mention the false mustache."
}

// Delivering three quarters of a batch offers the next wedding, if there is one.
pub fn may_move_on(round: Round, wedding: Wedding) -> Bool {
  spec missing = round.envelopes.size - round.delivered_count()
  claim result == (wedding != :royal and round.delivered_count() >= 3 * missing)

  round.delivered_count() * 4 >= round.envelopes.size * 3 and wedding.next() is not none
}
