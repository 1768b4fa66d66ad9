// How the page is laid out in windows of each size. That a card or a dialog stays in sight is
// tested with the rest of what it does.
import random
import test_tabs { BrowserTab, css, open_blank_tab, open_tab, wait }
import ./cases { gondolier_wins, match_a }
import ./helpers { only }
import ./record { Record }
import ./visitor { chronicle, is_inside, open_match, status, window_box }

with test_tabs

test "the page fits a phone, a tablet and a laptop, and its buttons lie over their guests" {
  tab = open_tab("/")
  for (width, height) in [(340, 640), (820, 1180), (1024, 700), (1280, 720)] {
    tab.resize(width, height)
    expect not tab.overflows_horizontally(css("html"))
    (button, piece) =
      (tab.bounding_box(css("#guest-orso")), tab.bounding_box(css("[data-guest=orso]")))
    expect button.x < piece.x + piece.width / 2.0 < button.x + button.width
    expect button.y < piece.y + piece.height / 2.0 < button.y + button.height
  }
}

test "on a phone that's held sideways, the whole board is in sight" {
  tab = open_tab("/")
  tab.resize(844, 390)
  for scrolled in [0.0, 2000.0] {
    tab.scroll_by(css(".board"), 0.0, scrolled)
    board = tab.bounding_box(css(".board"))
    expect board.y >= 0.0 and board.y + board.height <= 390.0 and board.height > 350.0
  }

  expect not tab.overflows_horizontally(css("html"))
}

// The board is drawn with all of its guests and the ball, so they're in sight if it is.
fn expect_first_screen(tab: BrowserTab, width: Int, height: Int) {
  for part in [".board", "h2[role=status]"] {
    expect is_inside(tab.bounding_box(css(part)), window_box(width, height))
  }

  expect not tab.overflows_horizontally(css("html"))
}

test "held sideways, a phone first shows the board and whose move it is, and taps make a trade" {
  set_time_limit(120s)
  (width, height) = each((568, 320), (667, 375), (740, 360), (844, 390))
  tab = open_blank_tab()
  tab.add_touch_screen()
  tab.resize(width, height)
  tab.visit("/")
  expect_first_screen(tab, width, height)
  guests = tab.bounding_boxes(css(".guest"))
  expect guests.size == 8 and guests.all(guest => is_inside(guest, window_box(width, height)))
  expect status(tab) == "Your move"

  for target in [css("#guest-dario"), "Pass the mask to Orso, in 1 trade", "Make the trade"] {
    tab.tap(target)
  }

  wait(1s)
  expect chronicle(tab).last() is some(first) and first.starts_with("Sun trades Dario → Orso.")
}

test "every screen fits on any sideways phone, and the rest can be scrolled to" {
  set_time_limit(240s)
  screens: List<(Record, List<Text>)> = [
    (Record {}, []),
    (Record {}, ["Hint"]),
    (match_a, []),
    (match_a, ["Back"]),
    (Record { start: :puzzle(:lions_share) }, []),

    // This has the longest name and the longest headline.
    (only(gondolier_wins, 1), []),
  ]

  (record, clicks) = screens[each(0..6)]
  tab = open_match(record)
  for target in clicks { tab.click(target) }
  wait(200ms)

  var rng = random.new(1)
  drawn = List.filled_by(4, _ => (568 + rng.below(400), 320 + rng.below(160)))
  for (width, height) in drawn + [(568, 320), (568, 480), (759, 320), (760, 320)] {
    tab.resize(width, height)
    tab.scroll_by(css(".board"), 0.0, -2000.0)
    expect_first_screen(tab, width, height)
    expect not tab.overflows_horizontally(css("header, nav, .player, .turn"))

    tab.scroll_by(css(".board"), 0.0, 2000.0)
    for part in [".board", ".chronicle"] {
      box = tab.bounding_box(css(part))
      expect box.y + box.height <= F64(height)
    }
  }
}
