// How the page is laid out in windows of each size. That a card or a dialog stays in sight is
// tested with the rest of what it does.
import random
import test_tabs { BoundingBox, BrowserTab, css, open_blank_tab, open_tab, wait }
import ./cases { blocked_arch, gondolier_wins, match_a }
import ./helpers { only }
import ./record { Record }
import ./visitor { chronicle, is_inside, open_match, status, window_box }

with test_tabs

type Side = above | left | right

// A window at the edge of a layout, where its menu is, and whether it shows the menu's icons and
// the line that tells the latest turn.
const edges: List<(Int, Int, Side, Bool, Bool)> = [
  (567, 320, :above, true, true),
  (568, 481, :above, true, true),
  (759, 481, :above, true, true),
  (1180, 1300, :above, true, true),
  (568, 480, :right, false, true),
  (759, 480, :right, false, true),
  (760, 481, :right, true, true),
  (1179, 700, :right, true, true),
  (1180, 700, :left, true, false),
]

fn side_of(part: BoundingBox, board: BoundingBox) -> Side? {
  if part.x + part.width <= board.x { return Side.left }
  if part.x >= board.x + board.width { return Side.right }
  if part.y + part.height <= board.y { Side.above } else { none }
}

test "each layout begins and ends at its own size" {
  set_time_limit(120s)
  tab = open_match(only(blocked_arch, 2))
  for (width, height, side, has_icons, has_latest_turn) in edges {
    tab.resize(width, height)
    board = tab.bounding_box(css(".board"))
    expect side_of(tab.bounding_box(css("nav")), board) == side
    expect tab.is_visible(css("nav button:first-child svg")) == has_icons
    expect tab.is_visible(css(".latest")) == has_latest_turn
  }
}

test "a plan and its hint come before the headline just when they're below the board" {
  set_time_limit(120s)
  tab = open_tab("/")
  tab.click("Hint")
  wait(1s)
  for (width, height, side, _, _) in edges {
    tab.resize(width, height)
    headline = tab.bounding_box(css(".headline"))
    for part in [".hint", ".plan"] {
      expect (tab.bounding_box(css(part)).y < headline.y) == (side == :above)
    }
  }
}

test "the page fits a phone, a tablet and a laptop, and its buttons lie over their guests" {
  tab = open_tab("/")
  for (width, height) in [(340, 640), (820, 1180), (1024, 700), (1280, 720)] {
    tab.resize(width, height)
    expect not tab.overflows_horizontally(css("html"))
    (button, piece) =
      (tab.bounding_box(css("#guest-orso")), tab.bounding_box(css("[data-guest=orso]")))
    expect button.x < piece.x + piece.width / 2.0 < button.x + button.width
    expect button.y < piece.y + piece.height / 2.0 < button.y + button.height
  }
}

test "on a phone that's held sideways, the whole board is in sight" {
  tab = open_tab("/")
  tab.resize(844, 390)
  for scrolled in [0.0, 2000.0] {
    tab.scroll_by(css(".board"), 0.0, scrolled)
    board = tab.bounding_box(css(".board"))
    expect board.y >= 0.0 and board.y + board.height <= 390.0 and board.height > 350.0
  }

  expect not tab.overflows_horizontally(css("html"))
}

// The board is drawn with all of its guests and the ball, so they're in sight if it is.
fn expect_first_screen(tab: BrowserTab, width: Int, height: Int) {
  for part in [".board", "h2[role=status]"] {
    expect is_inside(tab.bounding_box(css(part)), window_box(width, height))
  }

  expect not tab.overflows_horizontally(css("html"))
}

test "held sideways, a phone first shows the board and whose move it is, and taps make a trade" {
  set_time_limit(120s)
  (width, height) = each((568, 320), (667, 375), (740, 360), (844, 390))
  tab = open_blank_tab()
  tab.add_touch_screen()
  tab.resize(width, height)
  tab.visit("/")
  expect_first_screen(tab, width, height)
  guests = tab.bounding_boxes(css(".guest"))
  expect guests.size == 8 and guests.all(guest => is_inside(guest, window_box(width, height)))
  expect status(tab) == "Your move"

  for target in [css("#guest-dario"), "Pass the mask to Orso, in 1 trade", "Make the trade"] {
    tab.tap(target)
  }

  wait(1s)
  expect chronicle(tab).last() is some(first) and first.starts_with("Sun trades Dario → Orso.")
}

test "every screen fits on any sideways phone, and the rest can be scrolled to" {
  set_time_limit(240s)
  screens: List<(Record, List<Text>)> = [
    (Record {}, []),
    (Record {}, ["Hint"]),
    (match_a, []),
    (match_a, ["Back"]),
    (Record { start: :puzzle(:lions_share) }, []),

    // This has the longest name and the longest headline.
    (only(gondolier_wins, 1), []),
  ]

  (record, clicks) = screens[each(0..6)]
  tab = open_match(record)
  for target in clicks { tab.click(target) }
  wait(200ms)

  var rng = random.new(1)
  drawn = List.filled_by(4, _ => (568 + rng.below(400), 320 + rng.below(160)))
  for (width, height) in drawn + [(568, 320), (568, 480), (759, 320), (760, 320)] {
    tab.resize(width, height)
    tab.scroll_by(css(".board"), 0.0, -2000.0)
    expect_first_screen(tab, width, height)
    expect not tab.overflows_horizontally(css("header, nav, .player, .turn"))

    tab.scroll_by(css(".board"), 0.0, 2000.0)
    for part in [".board", ".chronicle"] {
      box = tab.bounding_box(css(part))
      expect box.y + box.height <= F64(height)
    }
  }
}
