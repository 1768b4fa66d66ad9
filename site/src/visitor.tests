// Steps and questions that the page tests share.
import json
import test_tabs { BoundingBox, BrowserTab, css, open_blank_tab, wait }
import ./position { Move }
import ./progress { Progress }
import ./record { Record }

// What the browser keeps while this match or puzzle is going on.
fn saved_text(record: Record) -> Text {
  field = if record.puzzle() is none { "ongoing" } else { "attempt" }
  "\{\"{field}\":{json.encode(record)}}"
}

pub fn saved_progress(tab: BrowserTab) -> Progress {
  json.decode<Progress>(tab.stored(:local, "progress") else "")
}

pub fn saved_match(tab: BrowserTab) -> Record { saved_progress(tab).ongoing }

// Another tab saves this match, and the news hasn't reached this one yet.
pub fn save_unheard(tab: BrowserTab, record: Record) {
  tab.store(:local, "progress", saved_text(record), is_heard: false)
}

// Opens the page with this match saved in the browser.
pub fn open_match(record: Record) -> BrowserTab {
  tab = open_blank_tab()
  tab.visit("/")
  tab.store(:local, "progress", saved_text(record))
  tab.reload()
  tab
}

pub fn pick(tab: BrowserTab, guest: Str) { tab.click(css("#guest-{guest}")) }

// Poles a guest, and waits for that to play out.
pub fn pole(tab: BrowserTab, guest: Str, square: Str) {
  pick(tab, guest)
  tab.click("Pole to {square}")
  wait(1s)
}

pub fn make_move(tab: BrowserTab, move: Move) {
  match move {
    :pole(guest, to) => {
      pick(tab, guest.name)
      tab.click(css(".destination[aria-label*='{to.title()}']"))
    }
    :trade(chain) => {
      pick(tab, chain[0].name)
      tab.click("Pass the mask to {chain[1].title}, in 1 trade")
      for guest in chain[2..] { pick(tab, guest.name) }
      tab.click(css("#make-trade"))
    }
    :wait => tab.click("Wait a turn")
  }

  wait(2s)
}

// Picks a turn in the chronicle, where the first is 1.
pub fn pick_turn(tab: BrowserTab, turn: Int) {
  tab.click(css(".chronicle li:nth-last-child({turn}) button"))
}

pub fn status(tab: BrowserTab) -> Text { tab.texts(css("h2[role=status]")).join("") }
pub fn chronicle(tab: BrowserTab) -> List<Text> { tab.texts(css(".chronicle li")) }
pub fn players(tab: BrowserTab) -> List<Text> { tab.texts(css(".player small")) }
pub fn scores(tab: BrowserTab) -> List<Text> { tab.texts(css(".score")) }

// The turns that are marked as slips, where the first is 1.
pub fn marked(tab: BrowserTab) -> List<Int> {
  var numbers = List<Int>()
  for at, entry in chronicle(tab).reversed() {
    if entry.starts_with("Slip ") { numbers.push(at + 1) }
  }

  numbers
}

// Where a guest or a mask is drawn, as in "translate: 82px 759px".
pub fn drawn_at(tab: BrowserTab, piece: Str) -> Text {
  style = tab.attribute(css("[data-guest={piece}], [data-mask={piece}]"), "style") else ""
  style.replace("translate:", "").replace(";", "").trim()
}

pub fn window_box(width: Int, height: Int) -> BoundingBox {
  BoundingBox { x: 0.0, y: 0.0, width: F64(width), height: F64(height) }
}

pub fn is_inside(part: BoundingBox, frame: BoundingBox) -> Bool {
  frame.x <= part.x
    and frame.y <= part.y
    and part.x + part.width <= frame.x + frame.width
    and part.y + part.height <= frame.y + frame.height
}
