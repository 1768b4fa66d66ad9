// The page on a phone that's held sideways.
import test_tabs { BrowserTab, css, open_blank_tab, wait }
import ./visitor { chronicle, is_inside, status, window_box }

with test_tabs

// The board is drawn with all of its guests and the ball, so they're in sight if it is.
fn expect_first_screen(tab: BrowserTab, width: Int, height: Int) {
  for part in [".board", "h2[role=status]"] {
    expect is_inside(tab.bounding_box(css(part)), window_box(width, height))
  }

  expect not tab.overflows_horizontally(css("html"))
}

test "a first visit shows the whole board and whose move it is, and a trade is made by taps" {
  set_time_limit(120s)
  (width, height) = each((568, 320), (667, 375), (740, 360), (844, 390))
  tab = open_blank_tab()
  tab.add_touch_screen()
  tab.resize(width, height)
  tab.visit("/")
  expect_first_screen(tab, width, height)
  guests = tab.bounding_boxes(css(".guest"))
  expect guests.size == 8 and guests.all(guest => is_inside(guest, window_box(width, height)))
  expect status(tab) == "Your move"

  for target in [css("#guest-dario"), "Pass the mask to Orso, in 1 trade", "Make the trade"] {
    tab.tap(target)
  }

  wait(1s)
  expect chronicle(tab).last() is some(first) and first.starts_with("Sun trades Dario → Orso.")
}
