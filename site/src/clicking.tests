// A click on the picture isn't a swing.
import test_tabs { BrowserTab, becomes_true, css, wait }
import ./gestures { aim_for, coach, is_green, kept, open_page, rung, stack }

with test_tabs

// Places in this are in pixels, where the field's are in the picture's own units.
const stage = css(".stage")

// Ines has C4, and the keys are swinging a steady G4.
fn open_with_keys_on_g4() -> BrowserTab {
  tab = open_page()
  stack(tab, "Short tube", 2)
  aim_for(tab, 3)
  wait(9s)
  tab
}

fn click_here(tab: BrowserTab) {
  tab.pointer_down()
  tab.pointer_up()
}

test "a double click on Ines or on Stop all stops her, and the keys go on swinging" {
  set_time_limit(120s)
  tab = open_with_keys_on_g4()
  tab.hover(each("Stop Ines's C4", "Stop all"))
  click_here(tab)
  wait(250ms)
  click_here(tab)
  wait(3s)
  expect kept(tab).is_empty() and rung(tab) == "G4"
  expect coach(tab) == "Steady! Press H and Ines will take it."
}

test "a click on the sky hands nothing over, and H still can" {
  set_time_limit(120s)
  tab = open_with_keys_on_g4()
  tab.point_at(stage, 500.0, 150.0)
  click_here(tab)
  wait(3s)
  expect kept(tab) == ["C4"] and rung(tab) == "G4" and is_green(tab)
  tab.press("h")
  expect kept(tab) == ["C4", "G4"]
}
