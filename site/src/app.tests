import test_tabs { BrowserTab, css, wait }
import ./gestures { circle, field, numbers_in, open_page, press }
import ./vector { Vector }

with test_tabs

fn hand(tab: BrowserTab) -> List<F64> { numbers_in(tab, ".held", "transform") }
fn is_sounding(tab: BrowserTab) -> Bool { tab.count(css(".held .sounding")) == 1 }

test "her hand follows the pointer only while it's down, and the tube hangs from it" {
  tab = open_page()
  tab.point_at(field, -40.0, -150.0)
  wait(1s)
  expect hand(tab) == [112.0, -78.0]
  expect numbers_in(tab, ".held .swung", "transform") == [90.0]
  tab.pointer_down()
  wait(1s)
  expect hand(tab) == [-40.0, -150.0]
  tab.pointer_up()
  wait(3s)
  expect hand(tab) == [112.0, -78.0]
}

test "circles swing the tube even far from her hand" {
  tab = open_page()
  corner = Vector { x: -330.0, y: -220.0 }
  press(tab, center: corner)
  expect not is_sounding(tab)
  circle(tab, 1.5, 4, center: corner)
  expect is_sounding(tab)
}
