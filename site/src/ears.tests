test "a tip that passes overhead is sharp in the ear that it's nearing, and flat in the other" {
  // Each ear is 62 cm to the side and 104.4 cm away, so the tip closes on one at 11.88 m/s.
  (tip, velocity) = (Vector {}, Vector { x: 2000.0 })
  expect Ear.right.hears(tip, velocity).cents().is_near(20.7, 0.1)
  expect Ear.left.hears(tip, velocity).cents().is_near(-20.4, 0.1)
}

test "a tip is sharp just when it's getting nearer" (x: i8, y: i8, across: i8, down: i8) {
  tip = Vector { x: F64(x), y: F64(y) } * 3.0
  velocity = Vector { x: F64(across), y: F64(down) } * 20.0
  for ear in Ear.all {
    before = (tip - velocity * 1e-6 - ear.place()).length()
    after = (tip + velocity * 1e-6 - ear.place()).length()
    heard = ear.hears(tip, velocity)
    if (after - before).abs() > 1e-7 { expect (heard.pitch > 1.0) == (after < before) }
    expect 0.0 < heard.loudness <= 1.0
  }
}

test "a tip on the left is louder in the left ear" (x: u8, y: i8) {
  tip = Vector { x: -1.0 - F64(x), y: F64(y) }
  expect Ear.left.hears(tip, Vector {}).loudness > Ear.right.hears(tip, Vector {}).loudness
}

test "a tip is in tune at the moment that it passes an ear" {
  expect Ear.left.hears(Ear.left.place(), Vector { x: 3000.0 }).pitch == 1.0
}
