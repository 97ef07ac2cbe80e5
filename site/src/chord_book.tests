import test_tabs { BrowserTab, becomes_true, css, open_blank_tab, wait }
import ./gestures { aim_for, is_green, open_page, stack, text_of }

with test_tabs

test "a chord that's stacked up is named, goes in the book, and is still there after a reload" {
  set_time_limit(120s)
  tab = open_page()
  expect text_of(tab, "#goal") == "Try for Open fifth" and text_of(tab, "#found") == "0/10"
  expect text_of(tab, ".ladder .needed") == "C4 | G4 | C5 | G5 | C6"

  stack(tab, "Short tube", 2)
  expect text_of(tab, ".letters .lit") == "C" and text_of(tab, ".ladder .needed") == "G4 | G5"
  expect text_of(tab, ".rack .needed") == "Middle | Short"

  // On the way up to E she passes through G, which makes an open fifth for only a moment.
  stack(tab, "Short tube", 5)
  expect text_of(tab, "#found") == "0/10" and text_of(tab, ".letters .stray") == "E"
  expect text_of(tab, "#chord") == ""

  tab.click("Middle tube")
  aim_for(tab, 2)
  wait(6s)
  expect text_of(tab, "#chord") == "C major" and text_of(tab, "#found") == "1/10"
  expect tab.is_visible("C major is in your chord book.")

  tab.reload()
  tab.click("Chord book")
  expect text_of(tab, ".found") == "C major C · E · G"
}

test "README.md's first chord works as it's shown, whether she's prompt with H or not" {
  set_time_limit(120s)
  tab = open_page()
  tab.press("up")
  expect becomes_true(9s, () => is_green(tab))
  wait(each(0s, 5s))
  tab.press("h")
  expect text_of(tab, "#ines .stop") == "C4"
  tab.press("up")
  tab.press("up")
  expect becomes_true(10s, () => tab.is_visible("Open fifth is in your chord book."))
  expect text_of(tab, ".note-name") == "G4"
}

// Has a friend hold C, and climbs to G. It returns at the frame where the open fifth begins.
fn reach_open_fifth() -> BrowserTab {
  tab = open_page()
  stack(tab, "Short tube", 2)
  aim_for(tab, 3)
  expect becomes_true(9s, () => text_of(tab, "#chord") == "Open fifth")
  tab
}

test "a chord counts once it has been held for a second and a half, and no sooner" {
  set_time_limit(120s)
  tab = reach_open_fifth()
  wait(1300ms)
  expect text_of(tab, "#found") == "0/10"
  wait(300ms)
  expect text_of(tab, "#found") == "1/10"
}

test "finding the chord that she chose moves the goal on, and holding it again adds nothing" {
  set_time_limit(120s)
  tab = open_page()
  tab.click("Chord book")
  tab.click("Open fifth")
  stack(tab, "Short tube", 2)
  stack(tab, "Short tube", 3)
  expect text_of(tab, "#goal") == "Try for C major" and text_of(tab, "#found") == "1/10"

  tab.click("Chord book")
  tab.click("Open fifth, found")
  expect text_of(tab, "#goal") == "Try for Open fifth"
  wait(2s)
  expect text_of(tab, "#goal") == "Try for C major"
  expect tab.stored(:local, "chord-book") == `{"found":["open_fifth"]}`
}

test "time in a hidden tab doesn't count toward holding a chord" {
  set_time_limit(120s)
  tab = reach_open_fifth()
  tab.hide()
  wait(10s)
  tab.show()
  expect text_of(tab, "#found") == "0/10"
  wait(1600ms)
  expect text_of(tab, "#found") == "1/10"
}

test "the chord that's chosen in the book becomes the goal" {
  tab = open_page()
  tab.click("Chord book")
  tab.click("Barbershop seventh")
  expect tab.count(css("dialog")) == 0
  expect text_of(tab, "#goal") == "Try for Barbershop seventh"
  expect text_of(tab, ".letters li") == "C | E | G | B♭"
}

test "the goal is the first chord that's missing, and a damaged book is an empty one" {
  (stored, expected) = each(
    (`{"found":["open_fifth","f_major"]}`, "Try for C major"),
    (`{"found":["nonsense"`, "Try for Open fifth"),
    (json.encode(Saved { found: Chord.all }), "You found them all!"),
  )
  tab = open_blank_tab()
  tab.store(:local, "chord-book", stored)
  tab.visit("/")
  expect text_of(tab, "#goal") == expected
}
