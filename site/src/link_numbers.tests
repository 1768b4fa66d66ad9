// The numbers on the links of a planned chain. Where they go is tested for every chain that the
// canal has room for, and then some chains are measured on the page.
import random
import test_tabs { BrowserTab, css, open_tab }
import ./canal { Square, are_adjacent, ball_row, lanes }
import ./layout { Point, middle_of, number_radius, number_spots }
import ./moves { chains }
import ./position { max_trades }
import ./setup { opening }
import ./visitor { pick }

fn squares() -> List<Square> {
  List.filled_by(lanes * ball_row, at => Square { lane: at % lanes, row: at / lanes })
}

fn chains_from(start: [Square]) -> List<List<Square>> {
  if start.size > max_trades { return [start] }
  onward =
    squares().filter(next => are_adjacent(start[start.size - 1], next) and not start.has(next))
  [start.list()] + onward.flat_map(next => chains_from(start + [next]))
}

// How far a point is from the nearest part of a link.
fn distance(point: Point, from: Square, to: Square) -> F64 {
  (start, end) = (middle_of(from), middle_of(to))
  (across, down) = (F64(end.x - start.x), F64(end.y - start.y))
  (x, y) = (F64(point.x - start.x), F64(point.y - start.y))
  share = ((x * across + y * down) / (across * across + down * down)).clamp(0.0, 1.0)
  (x - share * across).hypot(y - share * down)
}

// Whether a number and its outline stay out of a box that reaches this far from its middle.
fn is_clear(spot: Point, middle: Point, across: Int, down: Int) -> Bool {
  reach = number_radius + 1
  (spot.x - middle.x).abs() >= across + reach or (spot.y - middle.y).abs() >= down + reach
}

test "each number is on its own link, and clear of other links, numbers, names and badges" {
  for chain in chains_from([squares()[each(0..squares().size)]]) {
    spots = number_spots(chain)
    expect spots.size == chain.size - 1
    for at, spot in spots {
      expect distance(spot, chain[at], chain[at + 1]) < 1.0
      for other in 0..spots.size {
        if other == at { continue }

        // A ribbon is 7 wide.
        expect distance(spot, chain[other], chain[other + 1]) > F64(number_radius + 7)
        expect is_clear(spot, spots[other], number_radius + 1, number_radius + 1)
      }

      // These boxes hold the longest name and the largest badge. The chain's guests have no badges.
      for square in squares() {
        Point { x, y } = middle_of(square)
        expect is_clear(spot, Point { x, y: y + 32 }, 30, 9)
        expect chain.has(square) or is_clear(spot, Point { x: x + 42, y }, 42, 30)
      }
    }
  }
}

// The links are numbered from 1, and no number overlaps another, a name or a badge.
fn expect_clear_numbers(tab: BrowserTab, links: Size) {
  expect tab.texts(css(".trade-number")) == List.filled_by(links, at => "{at + 1}")
  numbers = tab.bounding_boxes(css(".trade-number circle"))
  names = tab.bounding_boxes(css(".board .name"))
  others = names + tab.bounding_boxes(css(".trade-badge"))
  expect numbers.size == links and names.size == 8
  for at, number in numbers {
    expect numbers[..at].all(earlier => not earlier.overlaps(number))
    expect others.all(other => not other.overlaps(number))
  }
}

// Plans each chain at a first visit, in a window of this size.
fn expect_clear_chains(width: Int, height: Int, written_chains: [Str]) {
  tab = open_tab("/")
  tab.resize(width, height)
  for chain in written_chains {
    guests = chain.words().list()
    for guest in guests { pick(tab, guest) }
    expect_clear_numbers(tab, guests.size - 1)
    tab.click("Cancel")
  }
}

test "the numbers are clear on links that are level, upright either way, or on either diagonal"
    with test_tabs {
  set_time_limit(120s)
  (width, height) = each((340, 640), (844, 390), (1280, 720), (1366, 768))
  expect_clear_chains(width, height, [
    "dario nives orso marco",
    "dario orso chiara bruno",
    "dario orso nives chiara",
    "chiara orso",
  ])
}

test "a chain that crosses itself shows all three of its numbers" with test_tabs {
  set_time_limit(120s)
  (width, height) = each((1366, 768), (390, 844))
  expect_clear_chains(width, height, [
    "dario nives orso chiara",
    "dario nives chiara orso",
    "chiara orso dario nives",
    "chiara orso nives dario",
  ])
}

test "the numbers of drawn chains are clear, even on the smallest boards" with test_tabs {
  set_time_limit(240s)
  (width, height) = each((568, 320), (320, 568))
  tab = open_tab("/")
  tab.resize(width, height)
  var rng = random.new(1), drawn = chains(opening(0))
  rng.shuffle(edit drawn)
  for chain in drawn[..10] {
    pick(tab, chain[0].name)
    tab.click("Pass the mask to {chain[1].title}, in 1 trade")
    for guest in chain[2..] { pick(tab, guest.name) }
    expect_clear_numbers(tab, chain.size - 1)
    tab.click("Cancel")
  }
}
