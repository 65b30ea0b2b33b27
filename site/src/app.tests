import test_tabs { css, open_tab }

with test_tabs

test "the chutes, the buttons and the lever fit on the screen together" {
  set_time_limit(120s)
  (width, height) = each((390, 740), (844, 390), (820, 1100), (1280, 800), (1920, 1000))
  tab = open_tab("/")
  tab.resize(width, height)
  expect not tab.overflows_horizontally(css("html"))

  parts = tab.bounding_boxes(css(".picker, .board, .desk, .lever"))
  for index, part in parts {
    expect part.y + part.height <= F64(height)
    expect not parts[..index].any(other => other.overlaps(part))
  }
}

test "random clicks and keys don't break the page" {
  set_time_limit(120s)
  open_tab("/").run_random_steps(40)
}
