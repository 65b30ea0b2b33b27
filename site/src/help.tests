import test_tabs { css }
import ./playing { open_game }

with test_tabs

test "the help explains the trays" {
  expect open_game().has_text(css(".help"), "waits in the tray")
}

test "the help tells of the express" {
  expect open_game().has_text(css(".help"), "strays loop by express")
}
