// The cord's winding at each reversal, in a swing of this many seconds.
fn reversals(edit cord: Cord, airspeed: Airspeed, seconds: Int) -> List<F64> {
  var windings = List<F64>()
  for _ in 0..seconds * ticks_per_second {
    way = cord.way
    cord.tick(airspeed)
    if cord.way != way { windings.push(cord.winding()) }
  }

  windings
}

test "a swung slat winds its cord right up one way and then the other, every few seconds" {
  var cord = Cord(each(Slat.bull, Slat.hornet))
  windings = reversals(edit cord, 1800, 12)
  expect 3 <= windings.size <= 8
  for i, winding in windings {
    expect winding == if i % 2 == 0 { 1.0 } else { -1.0 }
  }
}

test "a slat that's left half wound stops, and goes on the same way when it's swung again" {
  var cord = Cord(:bull)
  expect reversals(edit cord, 1000, 1).is_empty()
  expect reversals(edit cord, 0, 30).is_empty()
  expect cord.spin == 0 and 0.0 < cord.winding() < 1.0
  expect reversals(edit cord, 1000, 4).first() == 1.0
}

test "the growl rises with the airspeed" {
  var slow = Cord(:bull), fast = Cord(:bull)
  for _ in 0..120 {
    slow.tick(1000)
    fast.tick(2000)
  }

  // A slack cord at 10 m/s tends to 20 turns a second, or 40 Hz, and is 78% there by now.
  expect slow.hertz().is_near(31.1, 0.2) and fast.hertz().is_near(62.3, 0.2)
}
