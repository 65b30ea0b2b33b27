// Searches for an order and a timing of the invitations in which no two cues clash. The search
// doesn't have to be trusted, since `Batch.checked` has the last word.
import random { Rng }
import ./batch { Batch, ends_bar, gaps_in_bar, is_quicker_bar }
import ./cues { Cue }
import ./envelope { Envelope, Invitation }
import ./guests { Household, Mailbox }
import ./routes
import ./tangle { Tangle }
import ./weddings { Wedding }

// Each wedding has few enough shuffles that a test can schedule every one.
pub const shuffle_count = 100
pub type Shuffle = Int where 0 <= it < shuffle_count

const first_arrival = 1500

// A gap may stray from the wedding's even pace by this many steps, each of this many milliseconds.
const most_gap_steps = 24
const gap_step = 35

// A search that starts badly can take very long, so it's quicker to give up and start afresh.
const placings_per_attempt = 150
const most_attempts = 500

pub fn schedule(wedding: Wedding, shuffle: Shuffle) -> Batch {
  claim result.tangle == wedding.layout().tangle and result.flip_ms == wedding.flip_ms

  tangle = wedding.layout().tangle
  households = wedding.households()
  var rng = random.stream(shuffle, Int(wedding))
  for _ in 0..most_attempts {
    var search = Search { wedding, count: households.size }
    if not search.place_all(households, edit rng) { continue }
    if Batch.checked(tangle, search.invitations, search.cues, wedding.flip_ms) is some(batch) {
      return batch
    }
  }

  panic("a test schedules every shuffle of every wedding")
}

type Search {
  wedding: Wedding,
  count: Int,
  invitations: List<Invitation> = [],
  cues: List<Cue> = [],
  placings: Int = 0,
}

// Tries each house as the next, and backs up at a dead end. No house comes twice in a row.
fn Search.place_all(edit self, take waiting: List<Household>, edit rng: Rng) -> Bool {
  if waiting.is_empty() { return true }
  rng.shuffle(edit waiting)

  var tried = Set<Mailbox>()
  if @invitations.last() is some(last) { tried.add(last.household.home) }
  for household in waiting {
    if tried.has(household.home) or @placings == placings_per_attempt { continue }
    tried.add(household.home)

    cue_count = @cues.size
    if not @place(household) { continue }
    if @place_all(waiting.filter(other => other != household), edit rng) { return true }
    _ = @invitations.pop()
    @cues.truncate(cue_count)
  }

  false
}

// Posts the household's invitation at the best time that's free, or returns false if none is.
fn Search.place(edit self, household: Household) -> Bool {
  needed = cues_if_posted_at_zero(household, @wedding.layout().tangle)
  for time in @times_to_try() {
    if not needed.all(cue => @has_room_for(cue.delayed(time))) { continue }

    @invitations.push(Invitation { household, posted_at: i32(time) })
    @cues.append(needed.map(cue => cue.delayed(time)))
    @placings += 1
    return true
  }

  false
}

// A clash is likeliest with the latest cues, so this looks from the end.
fn Search.has_room_for(self, cue: Cue) -> Bool {
  @cues.last_where(other => cue.clashes_with(other, @wedding.flip_ms)) is none
}

// The times at which the batch would go on quickening, with those nearest its even pace first.
fn Search.times_to_try(self) -> List<Int> {
  last = @invitations.last() else return [first_arrival - @wedding.layout().tangle.feed.ms]
  placed = @invitations.size
  even_gap =
    @wedding.first_gap - (@wedding.first_gap - @wedding.last_gap) * (placed - 1) / (@count - 2)
  even_time = last.posted_at + even_gap

  var times = List<Int>()
  for steps in -most_gap_steps..=most_gap_steps { times.push(even_time + steps * gap_step) }

  times.filter(time => @would_quicken(time)).sorted_by(time => (time - even_time).abs())
}

fn Search.would_quicken(self, time: Int) -> Bool {
  index = @invitations.size
  if index <= gaps_in_bar or not ends_bar(index, @count) { return true }
  is_quicker_bar(@invitations, index - gaps_in_bar, time)
}

// What the lever has to do for this household's invitation to go straight home.
fn cues_if_posted_at_zero(household: Household, tangle: Tangle) -> List<Cue> {
  posted = Envelope(Invitation { household, posted_at: 0 }, tangle)
  routes.arrivals_toward(:home, posted, tangle).map(arrival => arrival.cue)
}
