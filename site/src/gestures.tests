// Helpers that open the page, play it by its keys and buttons, and read what it shows.
import test_tabs { BrowserTab, css, open_blank_tab, open_tab, wait }
import ./tunes { Tune }

pub const field = css("#field")

// Fewer frames make a long test quicker, and the swing's ticks don't depend on them.
pub fn open_page() -> BrowserTab {
  tab = open_tab("/")
  tab.set_frame_rate(10)
  tab
}

pub fn open_touch_screen() -> BrowserTab {
  tab = open_blank_tab()
  tab.add_touch_screen()
  tab.visit("/")
  tab.set_frame_rate(10)
  tab
}

// The numbers in an attribute such as "translate(3 -4.5)".
pub fn numbers_in(tab: BrowserTab, selector: Str, attribute: Str) -> List<F64> {
  text = tab.attribute(css(selector), attribute) else panic("{selector} has no {attribute}")
  text.replace("(", " ").replace(")", " ").words().list().filter_map(word => word.to_float())
}

// Sets the keys stirring toward a harmonic, from rest.
pub fn aim_for(tab: BrowserTab, harmonic: Int) {
  for _ in 2..=harmonic { tab.press("up") }
}

pub fn text_of(tab: BrowserTab, selector: Str) -> Text { tab.texts(css(selector)).join(" | ") }

pub fn rung(tab: BrowserTab) -> Text { text_of(tab, ".ladder [aria-current=true]") }

pub fn coach(tab: BrowserTab) -> Text { text_of(tab, ".coach") }

// The gauge's airspeed, in meters a second.
pub fn airspeed(tab: BrowserTab) -> F64 {
  text_of(tab, "#airspeed").words().list().filter_map(word => word.to_float())[0]
}

pub fn is_green(tab: BrowserTab) -> Bool { tab.count(css(".ring.ready")) == 1 }

// What each friend who is swinging has on her tag.
pub fn kept(tab: BrowserTab) -> List<Text> { tab.texts(css(".stop")) }

// Swings an instrument up to a harmonic with the keys, and hands it over.
pub fn stack(tab: BrowserTab, instrument: Str, harmonic: Int) {
  tab.click(instrument)
  aim_for(tab, harmonic)
  wait(9s)
  tab.press("h")
}

// A tune that she has finished has its best in its name, so this goes by its place in the book.
pub fn choose(tab: BrowserTab, tune: Tune) {
  tab.click("Tune book")
  tab.click(css(".tunes button:nth-child({Int(tune) + 1})"))
}

// Presses each key, with three seconds after it.
pub fn play_keys(tab: BrowserTab, keys: [Str]) {
  for key in keys {
    tab.press(key)
    wait(3s)
  }
}
