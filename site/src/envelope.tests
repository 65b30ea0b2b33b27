import ./samples { small_tangle }

const sample = small_tangle()
const posted = Envelope(Invitation { household: :endo, posted_at: 0 }, sample)

fn Envelope.fallen(self, is_held: Bool, until: Int, wait: Wait = 0) -> Envelope {
  var envelope = self
  while envelope.landed_in is none and envelope.due <= until {
    envelope = match envelope.spring_to_throw_it(sample) {
      some(spring) => envelope.thrown_up(sample, spring.up, wait)
      none => envelope.past_stop(sample, is_held)
    }
  }

  envelope
}

test "only the lever at the instant of arrival counts" {
  pulled_in_time = posted.fallen(false, 4999).fallen(true, 9000)
  expect pulled_in_time.landed_in == :sun and pulled_in_time.is_delivered()

  pulled_late = posted.fallen(false, 5000).fallen(true, 9000)
  expect pulled_late.landed_in == :heart and not pulled_late.is_delivered()
}

test "a loop gives one second chance, with one wait, and then the goose gets the envelope" {
  wait = each(Wait(0), 700)
  looping = posted.fallen(true, 5000).fallen(false, 9999, wait: wait)
  expect looping.turn == Turn { at: 10_000 + Int(wait), wait } and looping.due == 10_000 + Int(wait)
  expect looping.fallen(true, 60_000).landed_in == :sun

  missed_again = looping.fallen(true, looping.due).fallen(false, 60_000, wait: 900)
  expect missed_again.landed_in == :goose and missed_again.due == 13_000 + Int(wait)
}
