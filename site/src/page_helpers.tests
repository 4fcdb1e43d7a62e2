// Helpers for the tests that open the page in a tab.
import json
import test_tabs { BoundingBox, BrowserTab, TestColor, css, open_blank_tab, wait }
import ./aim { Aim }
import ./almanac { SeasonNumber }
import ./logbook { Logbook }
import ./season { Move }

// A large phone and a small one that are held sideways, and then two that are upright.
pub const phones: List<(Int, Int)> = [(844, 390), (667, 375), (390, 800), (360, 640)]

// A desktop's window, a short one, and the phones.
pub const screens: List<(Int, Int)> = [(1280, 800), (1024, 560)] + phones

pub const damage_notice = "The saved season was damaged, so it has been dropped."

pub fn open_game(
  width: Int = 1280,
  height: Int = 800,
  at: Str = "/",
  browser: Str = "tab",
) -> BrowserTab {
  tab = open_blank_tab(browser: browser)
  tab.resize(width, height)
  tab.add_touch_screen()
  tab.set_frame_rate(4)
  tab.visit(at)
  tab
}

// Where a point of the picture, which is 1680 by 780, comes on the canvas.
pub fn on_cove(tab: BrowserTab, x: F64, y: F64) -> (F64, F64) {
  box = tab.bounding_box(css(".cove"))
  zoom = box.height / 780.0
  (box.width / 2.0 + (x - 840.0) * zoom, y * zoom)
}

// color_at takes no notice of `object-fit`, and reads a canvas as if it were stretched to its box.
pub fn color_of(tab: BrowserTab, x: F64, y: F64) -> TestColor {
  box = tab.bounding_box(css(".cove"))
  tab.color_at(css(".cove"), x / 1680.0 * box.width, y / 780.0 * box.height)
}

// Layout rounds to parts of a pixel, so half of one may stick out.
pub fn is_within(inner: BoundingBox, outer: BoundingBox) -> Bool {
  inner.x >= outer.x - 0.5
    and inner.y >= outer.y - 0.5
    and inner.x + inner.width <= outer.x + outer.width + 0.5
    and inner.y + inner.height <= outer.y + outer.height + 0.5
}

pub fn screen_of(width: Int, height: Int) -> BoundingBox {
  BoundingBox { x: 0.0, y: 0.0, width: F64(width), height: F64(height) }
}

pub fn readings(tab: BrowserTab) -> List<Text> { tab.texts(css(".setting b")) }

// As Monday opens, this covers all fourteen mullet, and catches supper in one throw.
pub const at_mondays_mullet = Aim { direction: -22, strength: 50, spin: 64 }

// The flounder stay where they are, so this can be thrown at any time.
pub const at_wednesdays_flounder = Aim { direction: -20, strength: 43, spin: 66 }

// These land shut, close to the pier on either side.
pub const at_nothing = Aim { direction: 45, strength: 0, spin: 0 }
pub const at_nothing_to_the_left = Aim { direction: -45, strength: 0, spin: 0 }

pub fn set_sliders(tab: BrowserTab, aim: Aim) {
  tab.type("Direction", "{aim.direction}")
  tab.type("Strength", "{aim.strength}")
  tab.type("Spin", "{aim.spin}")
}

pub fn start_throw(tab: BrowserTab, aim: Aim) {
  set_sliders(tab, aim)
  tab.click("Throw")
}

// Throws, and waits until the net is back on the pier.
pub fn throw(tab: BrowserTab, aim: Aim) {
  start_throw(tab, aim)
  wait(6s)
}

pub fn waste_throw(tab: BrowserTab) {
  throw(tab, at_nothing)
  tab.click("Back to the pier")
}

// Wednesday's supper takes these two throws, and the first has to open the evening.
pub fn catch_wednesday_bream(tab: BrowserTab) {
  tab.click(css(".days button", showing: "Wed"))
  tab.click("Fine")
  throw(tab, Aim { direction: 0, strength: 70, spin: 57 })
}

pub fn catch_wednesday_flounder(tab: BrowserTab) {
  tab.click("Wide")
  throw(tab, at_wednesdays_flounder)
}

pub fn start_season(tab: BrowserTab, number: Str) {
  tab.type("Season number", number)
  tab.click("Start season")
}

// Saves a season in which these moves have been made, and takes it up.
pub fn load_season(tab: BrowserTab, number: SeasonNumber, moves: List<Move>) {
  tab.store(:local, "season", json.encode(Logbook { id: "test", number, moves }))
  if tab.count(css(".resume")) > 0 { tab.click(css(".resume")) }
}

// These never land, as if a reload had cut each one off.
pub fn lost_throws(count: Size) -> List<Move> { List.filled(count, Move.throw) }

// Each has five lost throws, and is then left for the next.
pub fn lost_evenings(count: Size) -> List<Move> {
  List.filled(count, 0).flat_map(_ => lost_throws(5) + [Move.move_on])
}

// The evening's number, the total, the throws left and the three lists.
pub fn standing(tab: BrowserTab) -> Text {
  parts = [".day span", ".throws", ".tally p"].flat_map(part => tab.texts(css(part)))
  parts.join("; ")
}

// As season 10 opens, this lands mullet of 42, 40, 38, 36, 34 and 32 cm, for an order of three.
pub fn throw_at_season_tens_mullet(tab: BrowserTab) {
  tab.click("Wide")
  start_throw(tab, Aim { direction: 13, strength: 91, spin: 52 })
}
