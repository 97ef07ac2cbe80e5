import math { tau }
import ./air { tick_seconds, ticks_per_second }
import ./band { rest, stack, stir }
import ./hand { overhead, smoothly_to }
import ./instrument { instruments }
import ./stirring { circles }
import ./vector { heading }

test "nothing is heard until something is swung" {
  expect mix_of(Band(:tube(:long)), :wide).voices.all(voice => voice is none)
}

test "her own note wavers both ways in each turn, and wheels from one ear to the other" {
  var band = Band(:tube(:short)), voices = List<Voice>()
  stir(edit band, 2.0, 6)
  for place in circles(2.0, 1) {
    band.tick(smoothly_to(place))
    voices.extend(mix_of(band, :wide).voices.filter_map(voice => voice))
  }

  for ear in Ear.all {
    cents = voices.map(voice => voice.heard_by(ear).cents())
    expect 15.0 < (cents.max() else 0.0) < 50.0 and -50.0 < (cents.min() else 0.0) < -15.0
  }

  expect voices.any(voice => voice.left.loudness > 2.0 * voice.right.loudness)
  expect voices.any(voice => voice.right.loudness > 2.0 * voice.left.loudness)
}

test "a full band has five voices in order, and a friend who's stopped runs down to nothing" {
  var band = Band(:tube(:short))
  stack(edit band, :tube(:long), 1.6)
  stack(edit band, :slat(:bull), 1.5)
  stack(edit band, :tube(:middle), 1.3)
  stack(edit band, :tube(:short), 2.2)
  stir(edit band, 1.0, 9)
  voices = mix_of(band, :wide).voices.filter_map(voice => voice)
  expect voices.map(voice => voice.sound.label()) == ["C4", "F4", "growl", "D4", "E5"]
  expect [0, 1, 3, 4].map(i => voices[i].hertz) == [264.0, 352.0, 297.0, 660.0]

  band.stop(:otto)
  expect mix_of(band, :wide).voices[4]?.hertz == 660.0
  rest(edit band, 5)
  expect mix_of(band, :wide).voices.map(voice => voice is none) == [true, false, false, false, true]
}

test "a note that's holding on has its own pitch and strength, in her hand and then a friend's" {
  var band = Band(:tube(:short))
  stir(edit band, 1.82, 8)
  plain = mix_of(band, :wide).own() else panic("she's sounding")
  stir(edit band, 1.58, 10)
  expect band.player.whirl.airspeed < 1320
  own = mix_of(band, :wide).own()
  expect band.hand_over() == :ines
  rest(edit band, 60)
  for voice in [own, mix_of(band, :wide).voices[1]] {
    expect voice?.hertz == 528.0 and voice?.strength == plain.strength
  }
}

test "each friend is heard on the side where she stands" {
  var band = Band(:tube(:short))
  for pace in [1.0, 1.4, 1.8, 2.2] { stack(edit band, :tube(:short), pace) }
  rest(edit band, 1)
  [none, some(ines), some(kofi), some(mei), some(otto)] =
    mix_of(band, each(Layout.all)).voices else panic("not four")
  expect ines.hertz == 264.0 and ines.left.loudness > ines.right.loudness
  expect kofi.hertz == 396.0 and kofi.right.loudness > kofi.left.loudness
  expect mei.hertz == 528.0 and mei.left.loudness > mei.right.loudness
  expect otto.hertz == 660.0 and otto.right.loudness > otto.left.loudness
}

// Where a friend's tip is drawn.
fn tip_of(band: Band, friend: Friend, layout: Layout) -> Vector {
  part = band.part_of(friend) else panic("she's swinging")
  held = held_end(part, feet_of(friend, layout))
  held.place + part.whirl.tip() * held.scale
}

test "a tube that's thrown to the right is flat in the left ear while its tip is leaving" {
  var band = Band(:tube(:short))
  for _ in Friend.all { stack(edit band, :tube(:short), 1.0) }
  for _ in 0..ticks_per_second {
    before = (tip_of(band, :otto, :wide) - Ear.left.place()).length()
    band.tick(none)
    after = (tip_of(band, :otto, :wide) - Ear.left.place()).length()
    voice = mix_of(band, :wide).voices[4] else panic("Otto has a voice")
    if after > before + 0.5 { expect voice.left.cents() < 0.0 }
  }
}

// Where each voice's tip is drawn, in the order of the mix.
fn drawn_tips(band: Band, layout: Layout) -> List<Vector?> {
  var tips: List<Vector?> = [band.player.hand.position + band.player.whirl.tip()]
  for friend in Friend.all {
    tips.push(if band.part_of(friend) is none { none } else { tip_of(band, friend, layout) })
  }

  tips
}

test "every voice is heard as its drawn tip moves, whether it's held, thrown, kept or stopped" {
  set_time_limit(120s)
  (layout, pace) = (each(Layout.all), each(1.0, -3.5))
  var band = Band(each(instruments)), tips = List<List<Vector?>>(), mixes = List<Mix>()

  // She hands over every seven seconds, and then stops everyone.
  for tick in 1..=31 * ticks_per_second {
    band.tick(smoothly_to(overhead + heading(tau * pace * F64(tick) * tick_seconds) * 55.0))
    tips.push(drawn_tips(band, layout))
    mixes.push(mix_of(band, layout))
    if tick % (7 * ticks_per_second) == 0 { expect band.hand_over() succeeds }
    if tick == 29 * ticks_per_second {
      for friend in Friend.all { band.stop(friend) }
    }
  }

  for tick in 1..tips.size - 1 {
    for owner, slot in mixes[tick].voices {
      // A handover puts a fresh instrument in her hand, so her tip jumps.
      if owner == 0 and (tick + 1) % (7 * ticks_per_second) == 0 { continue }
      (some(voice), some(before), some(now), some(after)) =
        (slot, tips[tick - 1][owner], tips[tick][owner], tips[tick + 1][owner]) else continue
      for ear in Ear.all {
        (heard, seen) =
          (voice.heard_by(ear), ear.hears(now, (after - before) * (0.5 / tick_seconds)))

        // Her hand's velocity is that of its last step, and so half a tick old. In circles of 55 cm
        // at 3.5 turns a second, that's worth up to a cent.
        expect heard.cents().is_near(seen.cents(), if owner == 0 { 1.0 } else { 0.2 })
        expect heard.loudness.is_near(seen.loudness, 1e-9)
      }
    }
  }
}
