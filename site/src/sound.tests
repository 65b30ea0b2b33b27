// test/sounds.py checks which sounds are played.
import test_tabs
import ./playing { open_game }

with test_tabs

test "the sound can be turned off, and stays off" {
  tab = open_game(has_sound: true)
  expect tab.attribute("Sound", "aria-pressed") == "true"
  tab.click("Sound")
  tab.reload()
  expect tab.attribute("Sound", "aria-pressed") == "false"
}
