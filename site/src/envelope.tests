import ./samples { small_tangle }

const sample = small_tangle()
const posted = Envelope(Invitation { household: :endo, posted_at: 0 }, sample)

test "only the lever at the instant of arrival counts" {
  pulled_in_time = posted.fallen(sample, false, 4999).fallen(sample, true, 9000)
  expect pulled_in_time.landed_in == :sun and pulled_in_time.is_delivered()

  pulled_late = posted.fallen(sample, false, 5000).fallen(sample, true, 9000)
  expect pulled_late.landed_in == :heart and not pulled_late.is_delivered()
}

test "a loop gives one second chance, and then the goose gets the envelope" {
  looping = posted.fallen(sample, true, 5000).fallen(sample, false, 9999)
  expect looping.has_looped and looping.due == 10_000
  expect looping.fallen(sample, true, 60_000).landed_in == :sun

  missed_again = looping.fallen(sample, true, 10_000).fallen(sample, false, 60_000)
  expect missed_again.landed_in == :goose and missed_again.due == 13_000
}
