import test_tabs { BrowserTab, becomes_true, css, wait }
import ./gestures {
  aim_for, airspeed, coach, field, is_green, kept, numbers_in, open_page, rung, stack, text_of,
}
import ./pointer { take_from_keys, take_hold }

with test_tabs

fn turns(tab: BrowserTab) -> Int { tab.count(css(".ring .counted")) }

test "a friend says no after two steady turns, and takes the note after three" {
  set_time_limit(120s)
  tab = open_page()
  tab.press("h")
  expect coach(tab) == "There's nothing to hand over until it sounds."

  aim_for(tab, 3)
  expect becomes_true(9s, () => turns(tab) == 2)
  tab.press("h")
  expect coach(tab) == "Not yet! That was 2 of 3 steady turns."
  expect kept(tab).is_empty() and text_of(tab, "#ines .bubble") == "Not yet!"

  expect becomes_true(5s, () => turns(tab) == 3)
  expect coach(tab) == "Steady! Press H and Ines will take it."
  expect text_of(tab, "#ines .bubble") == "Ready!"
  tab.press("h")
  expect coach(tab) == "Ines has your G4. Swing another to go with it."
  expect text_of(tab, "#sound") == "Silent"

  tab.press("h")
  wait(20s)
  expect kept(tab) == ["G4"] and coach(tab) == "Press and hold, then draw circles to swing it."
}

test "a fifth swing is refused until a friend is stopped, and then it's hers" {
  set_time_limit(120s)
  tab = open_page()
  stack(tab, "Long tube", 5)
  stack(tab, "Middle tube", 3)
  stack(tab, "Hornet", 4)
  stack(tab, "Short tube", 8)
  stack(tab, "Short tube", 2)
  expect coach(tab) == "Nobody has a free hand. Tap a friend to stop one."
  expect kept(tab) == ["A4", "D4", "growl", "C6"]
  expect turns(tab) == 3 and tab.count(css(".ring.ready")) == 0

  tab.press_in("Stop Kofi's D4", "enter")
  expect coach(tab) == "Steady! Press H and Kofi will take it."
  expect tab.count(css(".ring.ready")) == 1
  tab.press("h")
  expect kept(tab) == ["A4", "C4", "growl", "C6"]

  tab.click("Stop Ines's A4")
  expect kept(tab) == ["C4", "growl", "C6"]
  tab.click("Stop all")
  expect kept(tab).is_empty() and not tab.is_visible("Stop all")
  wait(6s)
  expect tab.count(css(".part")) == 0
}

test "a full band leaves her swing hers to keep, until X stops them all" {
  set_time_limit(120s)
  tab = open_page()
  for harmonic in 2..=5 { stack(tab, "Short tube", harmonic) }
  wait(4s)
  expect coach(tab) == "Everyone is swinging. Play over them, or tap a friend to stop one."
  tab.press("up")
  wait(9s)
  expect coach(tab) == "Everyone is swinging, so this one is yours to keep." and not is_green(tab)
  tab.press("x")
  expect kept(tab).is_empty() and rung(tab) == "C4" and is_green(tab)
  expect coach(tab) == "Steady! Press H and Ines will take it."
}

test "letting go hands over only a steady swing" {
  set_time_limit(240s)
  tab = open_page()
  var pointer = take_hold(tab)
  pointer.circle(1.4, 2200ms)
  pointer.lift()
  expect coach(tab).starts_with("Not yet!") and kept(tab).is_empty()

  pointer = take_hold(tab)
  pointer.circle(1.4, 4300ms)
  expect coach(tab) == "Steady! Let go and Ines will take it."
  pointer.lift()
  expect kept(tab) == ["G4"]
}

test "letting go of a slat that has lurched or been braked gets a no" {
  set_time_limit(120s)
  (slat, level, pace, limit) = each(("Hornet", 2, 3.0, 11.5), ("Bull", 3, -2.0, 8.5))
  tab = open_page()

  // The keys bring it to about a turn a second in fewer steps than a pointer would.
  tab.click(slat)
  aim_for(tab, level)
  wait(10500ms)
  var pointer = take_from_keys(tab)
  expect is_green(tab)
  expect pointer.circle_until(pace, 10s, () => if pace > 0.0 {
    airspeed(tab) >= limit
  } else {
    airspeed(tab) <= limit
  })

  expect not is_green(tab) and text_of(tab, "#sound").starts_with("Growling")
  pointer.lift()
  expect coach(tab) == "Not yet! That was 0 of 3 steady turns." and kept(tab).is_empty()
}

test "H gets a no after a lurch by the keys, and a yes once the new pace is steady" {
  set_time_limit(120s)
  tab = open_page()
  tab.click("Hornet")
  aim_for(tab, 2)
  wait(10500ms)
  expect is_green(tab)
  for _ in 0..5 { tab.press("up") }
  expect becomes_true(2s, () => airspeed(tab) >= 11.5)
  expect not is_green(tab)
  tab.press("h")
  expect coach(tab) == "Not yet! That was 0 of 3 steady turns." and kept(tab).is_empty()

  wait(10s)
  expect is_green(tab)
  tab.press("h")
  expect coach(tab) == "Ines has your growl. Swing another to go with it."
}

test "holding H doesn't take back the news of a good handover" {
  set_time_limit(120s)
  tab = open_page()
  aim_for(tab, 2)
  expect becomes_true(9s, () => is_green(tab))
  tab.key_down("h")
  for _ in 0..20 {
    wait(100ms)
    tab.key_repeat("h")
    expect coach(tab) == "Ines has your C4. Swing another to go with it." and kept(tab) == ["C4"]
  }

  tab.key_up("h")
  tab.press("h")
  expect coach(tab) == "There's nothing to hand over until it sounds."
}

test "H offers the swing as it goes down, and never again however long it's held" {
  set_time_limit(120s)
  tab = open_page()
  aim_for(tab, 2)
  (seconds, answer) = each((0, "There's nothing"), (3, "Not yet!"), (9, "Ines has"))
  wait(1s * seconds)
  tab.key_down("h")
  expect coach(tab).starts_with(answer)
  at_first = kept(tab)

  // The key goes on repeating until a swing is steady, and only a new press hands that one over.
  if not at_first.is_empty() { aim_for(tab, 2) }
  for _ in 0..18 {
    wait(500ms)
    before = coach(tab)
    tab.key_repeat("h")
    expect coach(tab) == before and kept(tab) == at_first
  }

  tab.key_up("h")
  tab.press("h")
  expect kept(tab) == at_first + ["C4"]
}

test "a second finger doesn't take the swing, and a touch that's cut short hands nothing over" {
  set_time_limit(120s)
  tab = open_page()
  aim_for(tab, 3)
  wait(9s)
  tab.finger_down(field, 0.0, -120.0)
  tab.finger_move(field, 0.0, -140.0)
  tab.finger_down(field, 100.0, -300.0, finger: 2)
  tab.finger_up(finger: 2)
  expect coach(tab) == "Steady! Let go and Ines will take it."
  tab.cancel_touch()
  expect kept(tab).is_empty() and coach(tab) == "It's coasting. Take hold again to keep it going."
}

test "a window that loses the focus lets the swing coast, and hands nothing over" {
  set_time_limit(120s)
  tab = open_page()
  aim_for(tab, 3)
  wait(9s)
  _ = take_from_keys(tab)
  expect coach(tab) == "Steady! Let go and Ines will take it."

  // Hiding the tab is the one step that takes the focus from its window.
  tab.hide()
  tab.show()
  expect kept(tab).is_empty() and coach(tab) == "It's coasting. Take hold again to keep it going."

  // The turns still count, but the button that's let go afterward no longer has the swing.
  tab.pointer_up()
  expect kept(tab).is_empty() and tab.attribute(css(".ring"), "aria-label") == "3 of 3 steady turns"
}

test "the sky has a ribbon to each side for each friend, at her note's height" {
  set_time_limit(120s)
  tab = open_page()
  expect tab.count(css(".ribbons path")) == 0
  stack(tab, "Long tube", 4)
  wait(4s)
  expect tab.count(css(".ribbons path")) == 2
  (left, right) =
    (numbers_in(tab, ".ribbons.left path", "d"), numbers_in(tab, ".ribbons.right path", "d"))
  expect left[1].is_near(-206.0, 1.0) and left[20] == -64.0 and right[20] == 64.0
}

test "reduced motion leaves out the ribbons, and the friend keeps her note" {
  set_time_limit(120s)
  tab = open_page()
  stack(tab, "Short tube", 2)
  wait(4s)
  ribbons = css(".ribbons path")
  expect tab.bounding_boxes(ribbons).size == 2 and tab.is_visible(ribbons)
  tab.set_reduced_motion(true)
  expect not tab.is_visible(ribbons) and text_of(tab, "#ines .stop") == "C4"
}

test "a swing flies from her hand to the hand of the friend who takes it" {
  set_time_limit(120s)
  tab = open_page()
  stack(tab, "Short tube", 3)
  stack(tab, "Short tube", 3)
  thrown = numbers_in(tab, "#part-kofi", "transform")
  expect thrown[0].abs() < 50.0 and thrown[1].is_near(-138.0, 50.0) and thrown[2] == 1.0

  // Kofi stands at 262, 60 at a scale of 0.92, and his hand circles a point 20 across and 112 up.
  wait(1s)
  caught = numbers_in(tab, "#part-kofi", "transform")
  expect caught[0].is_near(280.4, 6.0) and caught[1].is_near(-43.0, 6.0) and caught[2] == 0.368
}
