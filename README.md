# Whirling Tubes and Roarers

A toy for a web page. You stand on a hillside at sunset and swing ribbed tubes, which climb through
their notes, and slats on cords, which growl. Four friends will each take over a steady swing, so
you can stack up a chord, and there are ten chords to find and five tunes to play. Every sound is
synthesized as you play, and it's best in headphones.

It's written in Stet, whose pages are experimental. It has been tried only in Chromium.

    stet run --watch        # serves it at http://127.0.0.1:8080, and needs Node 22.15 or later
    stet prove              # proves the claims
    stet test --scripts     # runs the tests, many of which need Chromium
    stet release            # writes the site to site/dist, to serve over https

## How to play

- **Press and hold on the picture, and draw circles.** Their pace matters more than their size.
  About one turn a second gives the lowest note, and faster gives higher ones. Every note but the
  lowest holds on as you slow a little, before it gives way to the one under it.
- **Make three steady turns, and let go** while the ring is green. A friend catches the swing and
  keeps it up, and you get a fresh one. Tap a friend to stop them, whatever is being swung
  across them.
- **Watch the sky.** What your left ear heard flows left, and what your right ear heard flows
  right. Height is pitch and thickness is loudness. The ribbons are left out for reduced motion.
- **On a touch screen,** a second finger can tap an instrument, a friend, Mute, Stop all or Leave
  tune while the first goes on swinging.
- **Without a pointer,** ↑ and ↓ stir faster and slower, H hands over, X stops all the friends, and
  1 to 5 choose an instrument. The keys only move the hand, so the same rules apply. ↑ and ↓ repeat
  while they're held, but H offers the swing once for each press.

## Tunes

The tune book has five tunes. Choosing one starts it afresh, and its steps take the place of the
chord to try for. Leave tune, choosing a chord or reloading abandons it.

- **One step is due at a time,** with no time limit. Only what your own swing does after that counts,
  coasting included. A note is done after one unbroken second, on any tube that has it in that
  octave. "Give" is done when a friend accepts that sound, and "wind" when that slat reverses while
  it's growling.
- **Any other note that lasts two unbroken seconds is one slip,** however long it goes on. The note
  that you've just done isn't one until it breaks off and comes back. Nor are silence, growls or the
  note to be given. A slip never sets you back. Hiding the tab restarts both timings.
- **Stars mark the instruments and the rung for the due step,** and the coach says what to do. If
  your instrument can do the step, a firefly circles the ring your way round, at the pace for the
  middle of the note, or once a second for a slat. It's left out for reduced motion.
- **When you finish,** the friends cheer silently, and the book keeps the tune's fewest slips in this
  browser.

## The rules

The rules are worked out 240 times a second, and each of those is a *tick*. The proofs are about
the rules, and not about the page around them. That the page keeps time, passes on what she does,
and shows and plays what the rules say is only tested.

**A tube sounds a whole-numbered harmonic, which its airspeed chooses.** A note comes in at its
threshold, and holds on until the airspeed is more than 1 m/s below that. Then it gives way to the
note under it, which holds on in the same way. A note that's holding on is that note in every way,
though the needle shows the true airspeed. A tube is always silent below its lowest threshold, so
its lowest note doesn't hold on. A fresh tube remembers nothing of the last one.

- *Proved:* every tube's note follows this rule at every tick, in her hand or a friend's, and a
  fresh tube starts silent. So no note comes in below its threshold, and from the same note, more
  airspeed never gives a lower one. A dip of up to 1 m/s never takes back a note that has just come
  in, unless it's the lowest.
- *Proved:* each swing that's sounding has its own voice, and a silent swing or an empty hand has
  none. Before it reaches the ears, a note's voice has exactly its harmonic's frequency and at least
  half strength, and a growl's has the frequency of its own slat's spin. The synthesizer keeps a
  tone for each voice that it's given, and marks every other tone to fade.
- *Only tested:* that the airspeed follows the pointer's pace, at 15 frames a second or more. So is
  that the speakers play these frequencies, and that a note fades to nothing.

**Even loops settle on one note.** That holds for circles as wide as the ring, with at least 15
frames a second and a pointer that reports every frame or at least 25 times a second. It holds too
for ovals as wide as the ring and at least 0.6 as high, at 60 frames and reports a second.

- *Only tested:* all of this, and that the firefly's pace gives its note. Settling usually takes a
  few seconds. Now and then a swing is 20 s or more in falling into step with her hand, and at a
  pace that's right by a threshold, its note may change as it does.
- *Beyond those limits,* a swing may not fall into step with her hand. It then surges by more than
  1 m/s, and can go to and fro between two notes. In a simulation of the swing, that began with
  ovals about 0.4 as high as they're wide, and with circles a quarter as wide as the ring. With 10
  frames or reports a second, fast circles gave a lower note or none.
- *No screen can follow* a pointer that goes about half a turn from one frame to the next. At 15
  frames a second, that's from about 6.5 turns a second, which is twice the pace for the top note.

**A slat reverses its spin only after its cord winds up.**

- *Proved:* at every tick, in her hand or a friend's, a slat reverses when its cord is fully wound
  in the way that it's spinning, and at no other time. It stops to do so. The twist only moves with
  the spin, and never passes the limit. Only the air speeds a slat up, so one that has stopped in
  still air keeps its twist.
- *Proved:* the friend who takes a slat gets its cord just as it is. Stopping a friend, choosing an
  instrument or handing over to someone else doesn't change a friend's cord.
- *Only tested:* that a swung slat does reverse every few seconds, and that choosing the slat that
  she's already swinging leaves its cord wound.

**A handover is accepted only after three steady turns.** Turns are steady if they follow one
another the same way around, with one unbroken note or growl, and none takes over 12% longer than
another. While three are counted, the airspeed has to stay no more than 12% above the highest that
they had, and no more than 12% below their lowest. Exactly 12% is still steady. The moment that it's
outside, the count starts again from nothing, as it does for a new note.

- *Proved:* a handover succeeds exactly when three turns are counted and a friend is free, and a
  friend can't get a sound in any other way. The counted turns are steady ones of her own swing. A
  turn is forgotten only when that rule is broken, a fourth replaces it, or she gets a fresh
  instrument, as she does after a handover. So the same turns can't be used twice.
- *Proved:* the friend takes the very note or growl that was sounding, at an airspeed within 12% of
  those turns' range, and keeps that sound until she's stopped.
- *Checked by the compiler:* the code for a window that loses the focus, or a touch that's cut
  short, has no way to hand over.
- *Only tested:* that a counted turn is one whole turn of the instrument as it's drawn, that even
  circles stay within the 12% of airspeed, and that letting go and H do offer the swing.

**A click on the picture isn't a swing.** A click is a press that travels 15 pixels or less in all,
however long it's held. It hands nothing over, and the keys go on swinging. A press takes the swing
from the keys only once it has gone further.

- *Proved:* letting go offers the swing only if that press's count of its travel is over 15 pixels.
  Until it is, pressing, moving and lifting leave the keys' swing as it was.
- *Checked by the compiler:* nothing hands over but letting go and the keys' commands.
- *Only tested:* that the count is the pixels that the pointer has really gone.

**One tap of a button, or one press of H, acts once.**

- *Proved:* a key press that's marked as a repeat never offers the swing.
- *Only tested:* that the page marks the repeats, and that a tap on an instrument, Mute, Stop all
  or Leave tune acts exactly once, in whatever order the fingers land and lift. So is that a tap on
  a friend stops her, whatever is swung across her.

**Pitch wavers as the tip nears and leaves each ear.**

- *Proved:* given where a tip is and how it's moving, an ear hears it sharp if it's nearing and flat
  if it's leaving, though the very slightest drift may round to in tune. That covers tips up to
  100 m away and 10 km/s.
- *Only tested:* that this tip is the one that's drawn, whoever has it and while it's thrown, and
  that each ear is on its own side, in the picture and at the speakers. So are the size of the waver
  and the loudness in each ear.

**Momentum has to be built.**

- *Proved:* whatever she picks up, or gets after a handover, starts motionless and with no airspeed.
- *Only tested,* with all five instruments: a flick (any gesture of up to a third of a second), a
  straight shake and slow circles make no sound. A pointer that stops leaves the swing to coast.
  However wildly she stirs, the first half second is silent, and the first second reaches no more
  than the lowest note or a growl. Slow is 0.6 turns a second, or 0.35 for the Bull, whose long
  cord makes it growl from about 0.4. Slow circles several times as wide as the ring may sound for a
  moment.

**A tune's steps are done in order, one at a time, and only by her own swing.**

- *Proved:* a tune starts with nothing done, and nothing skips a step, undoes one or forgets a slip.
  A note is done exactly when it has lasted one unbroken second since it came due. A "wind" is done
  exactly when that slat reverses while growling, and a "give" when that sound is handed over.
- *Proved:* a slip is exactly two unbroken seconds of a note that the due step doesn't ask for. A
  note that has just done a step or made a slip can't make one until it breaks off and comes back.
  Restarting the timings changes no step or slip.
- *Only tested:* that only her own swing counts, that a refused handover gives nothing, and that
  hiding the tab restarts the timings. So are each tune's list of steps, and which sound a name such
  as "G4" or "Bull" stands for.

**A tune never changes what sounds, or when a handover is accepted.**

- *Only tested:* the same keys give the same sounds and handovers with a tune and without, and
  starting, finishing and leaving keep the swings.

**Only a finished tune is recorded, and its best never gets worse.**

- *Proved:* recording an unfinished tune changes nothing. A finished one leaves the lower of its
  slips and its old best, and no other tune's best changes.
- *Only tested:* that the bests are saved in the browser and read back, with two tabs open too.

The proofs don't rule out a crash. Indexes and sums that aren't proved safe are checked as the page
runs, and so is its assumption that a friend keeps what she takes.

No claim covers what's drawn, the chord book, the coach, the stars, the firefly, the frame loop, or
the rest of the handling of the pointer and the keys.
Page tests play those and read back the gauges, tags and ribbons. Two scripts
listen to the built page in real time. test/speakers.mjs hears a note, both slats, Mute and a hidden
tab. test/ears.mjs hears the sound wheel and waver with the drawn tip, and all five voices at once,
with each friend on her own side. A third, test/no_audio.mjs, checks that a browser with no audio
says so and can still be played, and test/tap_after_swing.mjs that a tap straight after a swing isn't
lost. Three more step its frames by hand. test/settling.mjs draws long runs of loops, and
test/stopping.mjs aims at the friends through a swing. test/room.mjs checks that the title, the
chord's name, the buttons, the steps and the friends are clear of each other, with a tune and
without, in over 400 windows from 320 by 256 up. That's with one set of fonts, and one toast at a
time. Nothing checks the echo's length, or that it sounds pleasant.

## Choices where the brief is silent

- Tubes sound harmonics 2 to 8. Like a real whirly tube, they never sound the fundamental.
- The lowest note has no note under it, and the brief says that a tube is silent below the lowest
  threshold. So it stops there, and circles right at that edge still make it come and go.
- Ovals within the limits give the same note as circles at their pace, though they feel slower for
  the first three seconds.
- A note fades in 90 ms, and an echo follows it for up to 1.6 s. No new sound is made below the
  threshold.
- The waver is about a third of its real size, so that it doesn't blur neighboring notes.
- Both slats growl from 6 m/s. The Bull's longer cord gets there at a slower pace.
- A flick that runs on into a long stroke is real momentum, and may make the Bull growl.
- A slat that's left half wound stays so, since unwinding by itself would be an early reversal.
- A touch that's cut short, or a window that loses the focus, hands nothing over. A hidden tab is
  paused and silent.
- A finger's tap on a button acts as it lifts, unless it has slid over 15 pixels. Two fingers on one
  button are one tap. The help and the books don't open while another finger is still down, since
  they would cover the swing.
- A window that's smaller than a phone's leaves out the title and the instruments' pictures, and
  shows only the latest toast. That's one under 320 pixels high, or one under 568 wide unless it's
  upright and at least 540 high. Below 320 by 256, things may still overlap.
- An upright or square window has the tall picture, if it's at least 420 pixels high.
- A chord counts in any octave, once it has been held for a second and a half with no stray note.
  Hiding the tab starts that time again. The book is kept in this browser.
- Hiding the tab doesn't break a note off. One that she has just done, or that has already been a
  slip, makes no slip when the tab comes back.
- Steady turns from before a "give" came due still count toward its handover.
- The firefly turns back once her hand and the swing have both gone the other way for a third of a
  second. It's clockwise again when they stop. While it's out, the resting ring's own dot is hidden.
- The coach is green only while it says "Steady!", though the ring may be green at other times.
- The friends cheer for three seconds, but one who has "Ready!" or "Not yet!" to say says that.
- A window that's smaller than a phone's, or is upright and under 620 pixels high, shows only the
  due and next steps.
- A book that can't be read is an empty one.
- High contrast hides the gauge's needle and lit rung.
- H and X need a keyboard layout that types those letters.

## The code

| In site/src | |
|-|-|
| tube, slat, streak, band, ears | The rules above, with their claims |
| tunes, attempt, bests | The tunes and their rules, with their claims |
| hand, whirl, player, control | The swing, which moves in 240 ticks a second |
| mix, ribbons, chords, coach, firefly | What's heard, and what's shown and said about it |
| play, book, tune_book, commands | The page's state, and what changes it |
| audio/ | The synthesizer, which runs on the audio thread, and its wiring |
| views/ | The picture, in SVG, and the controls |

It uses Stet's look, icons, dialog, toasts, tooltips and shortcuts. It leaves out extra/gestures,
which turns pointers into pans and zooms, since a swing needs the path of just one pointer.
