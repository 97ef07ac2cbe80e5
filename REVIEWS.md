# Reviews

## 2027-01-09, at 8e4003a

I found three small bugs. No lost data, panic or broken proved rule turned up.

**What I tried,** on the built page in Chromium: First steps and Storm by the keys, with a better
and a worse try; reloading; full, blocked and damaged storage; a dialog and a second mouse button in
mid drag; Caps Lock and modifier keys; two minutes of five voices, listening to the output; and a
full band in 238 window sizes, with and without a tune. I swept paces, circle sizes, ovals, flicks,
shakes, frame rates and changes of key level in a throwaway copy of the swing's physics, and played
its odd cases on the page, with the frames stepped by a script. Everything below was seen on the
page. I didn't try touch, two tabs or another browser, and nobody has judged how it sounds.

Each case starts on a fresh page. Circles are even and clockwise, and start at the right of the
ring's center, unless it says otherwise.

### Bugs, worst first

1. **Even circles as wide as the ring go between two notes for good, at 15 frames a second.**
   - *Input:* circle the short tube on the ring at 3.35 turns a second, at 15 frames a second.
   - *Right:* one note, once it has settled. The ticket on holding on says that this must hold.
     README.md supports 15 frames a second, and makes an exception only for narrower circles.
   - *Seen:* C6 drops to B♭5 for about 1.4 s at 31.7, 61.2, 90.5 and 119.5 s, and the ring loses
     its green. The airspeed runs from 25.3 to 27.4 m/s. At 3.33 it also drops, at 60 s. At 60
     frames a second, 3.35 holds C6.

2. **Wide, slow circles make a sound.**
   - *Input:* circle the Hornet at 0.6 turns a second, five times as wide as the ring, starting at
     seven o'clock. Or the long tube at 0.6, six times as wide, starting at eight o'clock. Or the
     Bull at 0.35, four times as wide and centered on her head, starting at nine o'clock.
   - *Right:* silence. README.md says that slow circles make no sound, and gives these very paces.
   - *Seen:* the Hornet growls from 1.6 to 1.9 s, the long tube sounds F3 from 1.5 to 1.9 s, and the
     Bull growls from 2.0 to 2.3 s. Each is silent after that.

3. **A chord's name is printed over the title in some small windows.**
   - *Input:* give the friends the short tube's C4, G4, E5 and B♭5, in a window of 480 by 320 (1440
     by 960 at 300% zoom) or 390 by 420.
   - *Right:* both can be read. README.md allows overlaps only under 256 pixels high.
   - *Seen:* "Barbershop seventh" is drawn across "Roarers". The two also overlap at 480 and 540
     wide by 320 to 420 high, and at 320 by 360. At that last size Stop all covers the heads of Ines
     and Kofi, and Storm's steps cover most of Otto.

### For the owner to decide

README.md names the first three of these gaps.

- **A tube's lowest note still flickers, against silence.** Circle the short tube on the ring at
  0.80 turns a second, or the long one at 0.72. The note starts or stops 16 or 14 times in 10 s, and
  the ring never goes green. That's the complaint in the ticket, at the first note that a newcomer
  meets. Should it hold on too? SPEC.md says that a tube is silent below the lowest threshold.
- **Small circles go between two notes.** A quarter as wide as the ring, the long tube at 1.10 turns
  a second drops from C4 to F3 for 5 s, after 33 s. At 15 frames a second and 0.4 of the ring's
  width, the short tube at 3.28 goes between C6 and B♭5 about every 15 s.
- **A slow pointer or screen gives lower notes, with no warning.** With 15 reports a second on a
  screen of 60 frames, the short tube's pace for C5 (1.82) gives G4, and its pace for C6 (3.44)
  gives E5. At 10 frames a second, 3.44 gives E5 too.
- **Ovals go between two notes, though their pace is exact.** The ticket promises only circles, but
  a hand often draws ovals. Make them as wide as the ring and 0.6 as high, on the long tube at 1.56
  turns a second. From 20 to 60 s it changes between C4 and F4 14 times, and the ring is green for
  a quarter of the time. At 0.7 as high and 1.48 turns a second, it changes five times.
- **A double click on a friend can give her a new note.** With Ines swinging, and a steady swing on
  the keys, double-click Ines. She stops, and then takes that swing, as if it had been let go.

## 2027-01-09, at 41ab6ec

This second review looked where the one above didn't, and found three more bugs. No lost data,
panic or broken proved rule turned up. The code is the same, so the bugs above are still open.

**What I tried,** on the built page in Chromium:
- *Touch,* emulated: two fingers in several orders, a thumb resting on the dock, taps on the friends
  in mid swing, and a finger that lands on a tube or a ribbon which then goes.
- *Play:* all ten chords; Hill call, Taps and Piper by anticlockwise circles; a resize in mid swing;
  and two windows that each find a chord at once.
- *The proved rules:* 1,000 s of random paces and keys, checking the notes, 253 offers and 136
  reversals against the gauges.
- *Sound:* five voices on one note, which don't clip; Mute, a tab that's really hidden, suspended
  audio and the Back button; and sample rates of 8, 16 and 96 kHz.
- *The rest:* 40 minutes of a full band, with no leak; Tab and Enter, other keyboard layouts, large
  text and high contrast; and screens of 20 to 360 frames a second with pointers of 25 to 125
  reports, swept in a throwaway copy of the swing's physics.

Everything below was seen on the page. The long runs had their frames stepped by a script. I didn't
try a real phone, a screen reader or another browser, and nobody has judged how it sounds.

### Bugs, worst first

1. **On an upright phone or tablet, a tap on a friend often doesn't stop her during a swing.**
   - *Input:* on a touch screen of 390 by 844, give Ines C4. Circle the long tube on the ring with
     one finger, at 1.97 turns a second (A4). With a second finger, tap Ines's "C4 ×" tag just
     after the tube has passed over it, while she's in plain view through its faint blur.
   - *Right:* she stops. README.md says that a second finger can tap a friend while the first goes
     on swinging.
   - *Seen:* nothing happens, and she keeps C4. Her tag can't be pressed for 30% of the time at that
     pace, and for 54% at the pace for F5. On the short tube it's 10% at C4 and 27% at C5. Kofi is
     about the same, and the long tube blocks Mei and Otto for 25 to 31% of the time.
   - *Also seen:* if the keys are swinging that A4, the same tap hands it over. Ines keeps C4, Kofi
     gets A4, and the player's own swing is gone. That happens at 768 by 1024 too. At 1280 by 800,
     the keys' swings never blocked a friend.

2. **Even circles as wide as the ring go between two notes, with a pointer that reports 25 or 30
   times a second.**
   - *Input:* on a screen of 60 frames a second, with 25 reports a second, circle the short tube
     clockwise on the ring at 3.42 turns a second. That's about the middle of C6.
   - *Right:* one note, once it has settled, as the ticket on holding on requires. README.md warns
     only of pointers that report 15 to 20 times a second, and only that the swing may be slower.
   - *Seen:* C6 drops to B♭5 for over a second about every 5 s, eight times from 20 to 60 s. The
     ring is green for 64% of the time. With 30 reports on a screen of 120 frames, 3.32 turns a
     second drops at 28 and 52 s. With 30 reports on a screen of 60, 3.42 holds C6.

3. **A tap on a button is lost if another finger comes and goes during it.**
   - *Input:* on a touch screen, put a finger on Mute. Touch the picture with a second finger, lift
     that one, and then lift the first. About a tenth of a second will do for all of it.
   - *Right:* the page is muted. README.md says that a tap on an instrument, Mute or Stop all acts
     exactly once, whatever other finger is down.
   - *Seen:* nothing happens, and it's the same for Bull and Stop all. Each does act if the finger
     on the button lifts first.

### For the owner to decide

- **A double click on Stop all can start a friend.** With Ines on C4, and a steady G4 on the keys,
  double-click Stop all. Ines stops, and then takes the G4. It's like the double click on a friend,
  in the review above.
- **High contrast hides the gauge.** With light forced colors, as Windows has, there's no needle, lit
  rung, star on a rung or bead for either ear. A tune's done and due steps look alike. The ring, the
  coach and the readout can still be read.
- **H does nothing on a Russian keyboard layout,** where that key types "р". Someone who has no
  pointer must change layout to hand over.
