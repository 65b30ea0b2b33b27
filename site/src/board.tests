import test_tabs { css, open_tab }

with test_tabs

test "the first tangle is drawn with its gates, loops and mailboxes" {
  tab = open_tab("/")
  expect tab.count(css(".gate")) == 4 and tab.count(css(".gate.reversed")) == 1
  expect tab.count(css(".loop")) == 2
  expect tab.texts(css(".mailbox .title"))
    == ["The goose", "Heart House", "Sun Terrace", "Leaf Lodge", "The goat"]
}

// The first gate's left chute leads to stop 1, and its right one to stop 5.
test "the first gate's signs and ribbons show the houses on each side" {
  tab = open_tab("/")
  expect tab.attribute(css(".signpost[data-to='1'] .seal"), "data-house") == "heart"
  expect tab.attribute(css(".pipe[data-to='1'] .ribbon"), "stroke") == "#e0475b"
  expect tab.count(css(".signpost[data-to='5'] .seal")) == 2
  expect tab.count(css(".pipe[data-to='5'] .ribbon")) == 2
}
