// Who comes to the wedding: whoever got the invitation.
import ./envelope { Envelope }
import ./guests { Household, Mailbox }
import ./round { Round }

pub type Sitter = invited | neighbor(Mailbox) | goose | goat | nobody

pub data Place { key household: Household, sitter: Sitter }

fn sitter_for(envelope: Envelope) -> Sitter {
  claim (result == :invited) == (envelope.landed_in == envelope.invitation.household.home)

  mailbox = envelope.landed_in else return :nobody
  if mailbox == envelope.home() { return :invited }
  match mailbox {
    :goose => :goose
    :goat => :goat
    else => :neighbor(mailbox)
  }
}

// The places at one house's table, in alphabetical order.
pub fn places_at(round: Round, house: Mailbox) -> List<Place> {
  round.envelopes
    .filter(envelope => envelope.home() == house)
    .map(envelope => Place {
      household: envelope.invitation.household,
      sitter: sitter_for(envelope),
    })
    .sorted_by(place => place.household.surname)
}

pub fn Place.story(self) -> Text {
  party = "the {@household.surname} household"
  match @sitter {
    :invited => "The {@household.surname} household came."
    :neighbor(house) => "A stranger from {house.title} came instead of {party}."
    :goose => "A goose came instead of {party}."
    :goat => "A goat came instead of {party}."
    :nobody => "The invitation for {party} is still in the post."
  }
}

pub fn verdict(round: Round) -> Str {
  (geese, goats) = (round.post_in(:goose).size, round.post_in(:goat).size)
  astray = round.astray_count()
  if astray == 0 and round.envelopes.any(envelope => envelope.has_looped) {
    return "Everyone came, even if the post took the scenic route."
  }

  if astray == 0 { return "Not an empty chair, and not a dry eye." }
  if (geese + goats) * 2 > round.envelopes.size { return "Legally speaking, this is now a farm." }
  if astray > round.delivered_count() { return "The couple are meeting a lot of new people." }
  if goats > 0 { return "Quite a day, until a goat found the cake." }
  if geese > 0 { return "Asked if anyone objected, a goose did." }
  "Nobody is going to mention the false mustache."
}
