// Steps that the page tests share.
import json
import test_tabs { BrowserTab, css, open_blank_tab, role }
import ./rules/logbook { Logbook }
import ./rules/plan { Plan }

// Opens the page on a saved game, with few frames, since each is slow to paint.
pub fn open_game(
  book: Logbook = Logbook {},
  is_still: Bool = true,
  is_phone: Bool = false,
  plan: Plan? = none,
  size: (Int, Int)? = none,
) -> BrowserTab {
  tab = open_blank_tab()
  if is_phone {
    tab.resize(390, 800)
    tab.add_touch_screen()
  }

  if size is some((width, height)) { tab.resize(width, height) }
  tab.set_reduced_motion(is_still)
  tab.set_frame_rate(4)
  tab.store(:local, "logbook", json.encode(book))
  if plan is some(stakes) { tab.store(:local, "plan", json.encode(stakes)) }
  tab.visit("/")
  tab
}

pub fn load(tab: BrowserTab, piece: Str, address: Str) {
  tab.click(piece)
  tab.click(address)
}

pub fn flip_switch(tab: BrowserTab) { tab.click(role(:switch, "Plan")) }

// Finds a plot, whatever is on it.
pub fn plot_at(address: Str) -> Text { css(".target[aria-label^='{address}']") }

pub fn click_plot(tab: BrowserTab, address: Str) { tab.click(plot_at(address)) }

// What the map says of each plot that has a stake.
pub fn stakes(tab: BrowserTab) -> List<Text> { labels(tab, ".target[aria-label*=staked]") }

// What `stakes` gives for `seed_plan`.
pub const seed_stakes: List<Text> = [
  "1 High Street, staked for the corn crib in April",
  "2 High Street, staked for the stone cross in March",
  "2 Pine Lane, staked for the Rangels in May",
]

pub fn labels(tab: BrowserTab, selector: Str) -> List<Text> {
  List.filled_by(tab.count(css(selector)), i => {
    tab.attribute(css(":nth-child({i + 1} of {selector})"), "aria-label")
      else panic("it has a label")
  })
}

pub fn text(tab: BrowserTab, selector: Str) -> Text { tab.texts(css(selector)).join(" | ") }
