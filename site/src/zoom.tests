// The page in the very small window that a browser's zoom leaves.
import test_tabs { BrowserTab, becomes_true, css, role, wait }
import ./gestures { aim_for, is_green, kept, open_page, stack, text_of }
import ./instrument { instruments }

with test_tabs

test "at 320 by 256 the instruments can be read, and every button is clear of the ring" {
  set_time_limit(120s)
  tab = open_page()
  tab.resize(320, 256)
  stack(tab, "Short tube", 2)
  tab.click("Bull")
  aim_for(tab, 2)
  expect becomes_true(9s, () => is_green(tab))

  expect tab.texts(css(".rack span")) == ["Long", "Middle", "Short", "Bull", "Hornet"]
  names = tab.bounding_boxes(css(".rack span"))
  for i in 1..names.size { expect names[i - 1].x + names[i - 1].width < names[i].x }
  for button in ["Mute", "Stop all", "Chord book"] {
    expect not tab.bounding_box(role(:button, button)).overlaps(tab.bounding_box(css(".ring")))
  }

  for instrument in instruments {
    tab.click(instrument.title())
    expect tab.attribute(instrument.title(), "aria-pressed") == "true"
  }

  tab.click("Mute")
  expect tab.attribute(role(:button, "Mute"), "aria-pressed") == "true" and kept(tab) == ["C4"]
  tab.click("Stop all")
  expect kept(tab).is_empty()
  tab.click("Chord book")
  tab.click("Barbershop seventh")
  expect text_of(tab, "#goal") == "Try for Barbershop seventh"
}
