# Reviews

## 2027-01-09, at 8e4003a

I found three small bugs. No lost data, panic or broken proved rule turned up.

**What I tried,** on the built page in Chromium: First steps and Storm by the keys, with a better
and a worse try; reloading; full, blocked and damaged storage; a dialog and a second mouse button in
mid drag; Caps Lock and modifier keys; two minutes of five voices, listening to the output; and a
full band in 238 window sizes, with and without a tune. I swept paces, circle sizes, ovals, flicks,
shakes, frame rates and changes of key level in a throwaway copy of the swing's physics, and played
its odd cases on the page, with the frames stepped by a script. Everything below was seen on the
page. I didn't try touch, two tabs or another browser, and nobody has judged how it sounds.

Each case starts on a fresh page. Circles are even and clockwise, and start at the right of the
ring's center, unless it says otherwise.

### Bugs, worst first

1. **Even circles as wide as the ring go between two notes for good, at 15 frames a second.**
   - *Input:* circle the short tube on the ring at 3.35 turns a second, at 15 frames a second.
   - *Right:* one note, once it has settled. The ticket on holding on says that this must hold.
     README.md supports 15 frames a second, and makes an exception only for narrower circles.
   - *Seen:* C6 drops to B♭5 for about 1.4 s at 31.7, 61.2, 90.5 and 119.5 s, and the ring loses
     its green. The airspeed runs from 25.3 to 27.4 m/s. At 3.33 it also drops, at 60 s. At 60
     frames a second, 3.35 holds C6.

2. **Wide, slow circles make a sound.**
   - *Input:* circle the Hornet at 0.6 turns a second, five times as wide as the ring, starting at
     seven o'clock. Or the long tube at 0.6, six times as wide, starting at eight o'clock. Or the
     Bull at 0.35, four times as wide and centered on her head, starting at nine o'clock.
   - *Right:* silence. README.md says that slow circles make no sound, and gives these very paces.
   - *Seen:* the Hornet growls from 1.6 to 1.9 s, the long tube sounds F3 from 1.5 to 1.9 s, and the
     Bull growls from 2.0 to 2.3 s. Each is silent after that.

3. **A chord's name is printed over the title in some small windows.**
   - *Input:* give the friends the short tube's C4, G4, E5 and B♭5, in a window of 480 by 320 (1440
     by 960 at 300% zoom) or 390 by 420.
   - *Right:* both can be read. README.md allows overlaps only under 256 pixels high.
   - *Seen:* "Barbershop seventh" is drawn across "Roarers". The two also overlap at 480 and 540
     wide by 320 to 420 high, and at 320 by 360. At that last size Stop all covers the heads of Ines
     and Kofi, and Storm's steps cover most of Otto.

### For the owner to decide

README.md names the first three of these gaps.

- **A tube's lowest note still flickers, against silence.** Circle the short tube on the ring at
  0.80 turns a second, or the long one at 0.72. The note starts or stops 16 or 14 times in 10 s, and
  the ring never goes green. That's the complaint in the ticket, at the first note that a newcomer
  meets. Should it hold on too? SPEC.md says that a tube is silent below the lowest threshold.
- **Small circles go between two notes.** A quarter as wide as the ring, the long tube at 1.10 turns
  a second drops from C4 to F3 for 5 s, after 33 s. At 15 frames a second and 0.4 of the ring's
  width, the short tube at 3.28 goes between C6 and B♭5 about every 15 s.
- **A slow pointer or screen gives lower notes, with no warning.** With 15 reports a second on a
  screen of 60 frames, the short tube's pace for C5 (1.82) gives G4, and its pace for C6 (3.44)
  gives E5. At 10 frames a second, 3.44 gives E5 too.
- **Ovals go between two notes, though their pace is exact.** The ticket promises only circles, but
  a hand often draws ovals. Make them as wide as the ring and 0.6 as high, on the long tube at 1.56
  turns a second. From 20 to 60 s it changes between C4 and F4 14 times, and the ring is green for
  a quarter of the time. At 0.7 as high and 1.48 turns a second, it changes five times.
- **A double click on a friend can give her a new note.** With Ines swinging, and a steady swing on
  the keys, double-click Ines. She stops, and then takes that swing, as if it had been let go.
