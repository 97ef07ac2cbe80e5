# Whirling Tubes and Roarers

A toy for a web page. You stand on a hillside at sunset and swing ribbed tubes, which climb through
their notes, and slats on cords, which growl. Four friends will each take over a steady swing, so
you can stack up a chord, and there's a book of ten chords to find. Every sound is synthesized as
you play, and it's best in headphones.

It's written in Stet, whose pages are experimental. It has been tried only in Chromium.

    stet run --watch        # serves it at http://127.0.0.1:8080, and needs Node 22.15 or later
    stet prove              # proves the claims
    stet test --scripts     # runs the tests, many of which need Chromium
    stet release            # writes the site to site/dist, to serve over https

## How to play

- **Press and hold on the picture, and draw circles.** Their pace matters more than their size.
  About one turn a second gives the lowest note, and faster gives higher ones.
- **Make three steady turns, and let go** while the ring is green. A friend catches the swing and
  keeps it up, and you get a fresh one. Tap a friend to stop them.
- **Watch the sky.** What your left ear heard flows left, and what your right ear heard flows
  right. Height is pitch and thickness is loudness. The ribbons are left out for reduced motion.
- **Without a pointer,** ↑ and ↓ stir faster and slower, H hands over, X stops all the friends, and
  1 to 5 choose an instrument. The keys only move the hand, so the same rules apply.

## The rules

**A tube sounds a whole-numbered harmonic, which its airspeed chooses.** It's proved that the
harmonic is the highest whose threshold has been reached, that a tube has none exactly when it's
below the lowest threshold, and that more airspeed never gives a lower one. It's also proved that
the voice made for the speakers has just that multiple of the fundamental, and that a silent tube
has no voice. That the samples have this frequency, and fade to nothing, is only tested.

**A slat reverses its spin only after its cord winds up.** It's proved that it reverses when the
cord is fully wound in the way that it's spinning, and at no other time, that it stops to do so,
and that the twist only moves with the spin and never passes the limit. That a swung slat does
reverse every few seconds is only tested.

**A handover is accepted only after three steady turns.** Turns are steady if they follow one
another the same way around, with one unbroken note or growl, and none takes over 12% longer than
another. It's proved that a handover succeeds exactly when three turns are counted and a friend is
free, that counted turns are steady in that sense, and that they can't be spent twice. It's also
proved that the friend takes the same sound, and that neither time nor another handover changes it.
That the count goes by the angle that's drawn, and that it misses no steady turn, is only tested.

**Pitch wavers as the tip nears and leaves each ear.** It's proved that the formula raises the pitch
for a tip that's closing at 1 cm/s or more, and lowers it for one that's leaving as fast. Working
out that speed from the picture, and the loudness in each ear, are only tested.

**Momentum has to be built.** This is only tested, with the short tube: a flick, a straight shake
and slow circles make no sound, and a second of wild stirring reaches no more than the lowest note.

No claim covers what's drawn, the chord book, or the handling of the pointer and the keys. Page
tests play those and read back the gauges, tags and ribbons. test/speakers.mjs listens to the built
page in real time. Nothing checks that it sounds pleasant.

## Choices where the brief is silent

- Tubes sound harmonics 2 to 8. Like a real whirly tube, they never sound the fundamental.
- A note fades in 90 ms, and an echo follows it for up to 1.6 s. No new sound is made below the
  threshold.
- The waver is about a third of its real size, so that it doesn't blur neighboring notes.
- A slat that's left half wound stays so, since unwinding by itself would be an early reversal.
- A touch that's cut short, or a window that loses the focus, hands nothing over. A hidden tab is
  paused and silent.
- A chord counts in any octave, once it has been held for a second and a half with no stray note.
  The book is kept in this browser.

## The code

| In site/src | |
|-|-|
| tube, slat, streak, band, ears | The rules above, with their claims |
| hand, whirl, player, control | The swing, which moves in 240 ticks a second |
| mix, ribbons, chords, coach | What's heard, and what's shown and said about it |
| play, book, commands | The page's state, and what changes it |
| audio/ | The synthesizer, which runs on the audio thread, and its wiring |
| views/ | The picture, in SVG, and the controls |

It uses Stet's look, icons, dialog, toasts, tooltips and shortcuts. It leaves out extra/gestures,
which turns pointers into pans and zooms, since a swing needs the path of just one pointer.
