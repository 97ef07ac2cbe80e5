# Whirling Tubes and Roarers

This is a musical toy for a web page. You stand on a hillside at sunset and swing ribbed tubes,
which climb through their notes, and slats on cords, which growl. Four friends will each take over a
steady swing, so you can stack up a chord. There are ten chords to find and five tunes to play.
Every sound is synthesized as you play, and it's best in headphones.

## Run it

It's written in Stet, whose pages are experimental, and it has been tried only in Chromium.

    stet run --watch        # serves it at http://127.0.0.1:8080, and needs Node 22.15 or later
    stet prove              # proves the claims
    stet test --scripts     # runs the tests, many of which need Chromium
    stet release            # writes the site to site/dist, to serve over https

## Make a first chord

1. Open the page, and press ↑ once. The short tube starts to swing, and soon sings C4.
2. When the ring over your head turns green, press H. Ines takes the tube, and keeps C4 going.
3. Press ↑ twice. Your fresh tube climbs to G4, and within ten seconds the page says "Open fifth is
   in your chord book."

With a mouse or a finger, press and hold on the picture and draw circles. Their pace matters more
than their size, and about one turn a second gives the lowest note. Let go while the ring is green
to hand the swing over. Tap a friend to stop her.

On the keyboard, ↑ and ↓ stir faster and slower, H hands over, X stops all the friends, and 1 to 5
choose an instrument. The keys only move your hand, so the same rules apply. H and X need a keyboard
layout that types those letters.

## The rules, and what is proved

The rules are worked out 240 times a second, and each of those is a *tick*. What's *proved* holds
for every input, and what's *only tested* has been tried on some. The proofs are about the rules, so
it's only tested that the page keeps time, passes on what you do, and shows and plays what the rules
say. Nor do they rule out a crash. Indexes and sums that aren't proved safe are checked as the page
runs, and so is its assumption that a friend keeps what she takes.

### Tubes

A tube sounds a whole-numbered harmonic from 2 to 8, which its airspeed chooses. A note comes in at
its threshold, and holds on until the airspeed is more than 1 m/s below that. Then it gives way to
the note under it, which holds on likewise. A note that's holding on counts as that note in every
way, though the needle shows the true airspeed. A tube is always silent below its lowest threshold,
so its lowest note doesn't hold on, and circles right at that edge make it come and go.

- *Proved:* Every tube follows this rule at every tick, in your hand or a friend's, and a fresh one
  remembers no note. So no note comes in early, and from the same note, more airspeed never gives a
  lower one. A dip of up to 1 m/s never takes back a note that has just come in, except the lowest.
- *Only tested:* The airspeed follows the pointer's pace, at 15 frames a second or more.

Even loops settle on one note, usually in a few seconds, within these limits:

- Circles are as wide as the ring, with at least 15 frames a second, and a pointer that reports
  every frame or at least 25 times a second.
- Ovals are as wide as the ring and at least 0.6 as high, at 60 frames and reports a second. They
  feel slower for the first three seconds, and then give the same note as circles.

That's *only tested*. Now and then a swing takes 20 s or more to fall into step with your hand, and
right by a threshold its note may change as it does. Beyond the limits it may never fall into step,
and can surge by over 1 m/s and go to and fro between two notes. In a simulation, that began with
ovals about 0.4 as high as they're wide, and with circles a quarter as wide as the ring. With 10
frames or reports a second, fast circles gave a lower note or none. No screen can follow a pointer
that goes about half a turn in a frame. At 15 frames a second that's about 6.5 turns a second, which
is twice the pace for the top note.

### Slats

A slat reverses its spin only after its cord winds up, so one that's left half wound stays so. Both
slats growl from 6 m/s, which the Bull's longer cord reaches at a slower pace.

- *Proved:* In any hand, a slat reverses exactly when its cord is fully wound the way that it's
  spinning, and it stops to do so. The twist moves only with the spin, and never passes the limit.
  Only the air speeds a slat up, so one that has stopped in still air keeps its twist.
- *Proved:* A friend takes a cord just as it is. Stopping a friend, choosing an instrument or
  handing over to someone else doesn't change her cord.
- *Only tested:* A swung slat does reverse every few seconds, and choosing the slat that you're
  already swinging leaves its cord wound.

### Momentum

- *Proved:* Whatever you pick up, or get after a handover, starts motionless and with no airspeed.
- *Only tested,* with all five instruments: A straight shake, slow circles, and any flick of up to a
  third of a second make no sound. A pointer that stops leaves the swing to coast. However wildly
  you stir, the first half second is silent, and the first second reaches no more than the lowest
  note or a growl.

Slow means 0.6 turns a second, or 0.35 for the Bull, which growls from about 0.4. Slow circles
several times as wide as the ring may sound for a moment, and a flick that runs on into a long
stroke may make the Bull growl.

### Handovers

A handover is accepted only after three steady turns. Turns are steady if they follow one another
the same way around, with one unbroken note or growl, and none takes over 12% longer than another.
While three are counted, the airspeed has to stay no more than 12% above their highest and 12% below
their lowest. Exactly 12% is still steady. The moment that it's outside, the count starts again from
nothing, as it does for a new note.

- *Proved:* A handover succeeds exactly when three turns are counted and a friend is free, and a
  friend can't get a sound in any other way. The counted turns are steady ones of your own swing. A
  turn is forgotten only when that rule is broken, a fourth replaces it, or you get a fresh
  instrument, as you do after a handover. So the same turns can't be used twice.
- *Proved:* The friend takes the very note or growl that was sounding, at an airspeed within 12% of
  those turns' range, and keeps that sound until she's stopped.
- *Checked by the compiler:* Nothing hands over but letting go and the keys' commands. A window that
  loses the focus, or a touch that's cut short, has no way to.
- *Only tested:* A counted turn is one whole turn of the instrument as it's drawn, even circles stay
  within the 12% of airspeed, and letting go and H do offer the swing.

### Clicks, taps and keys

A click on the picture isn't a swing. It's a press that travels 15 pixels or less in all, however
long it's held. The arrow keys repeat while they're held, but H offers the swing once for each
press.

A finger's tap on a button acts as it lifts, unless it has slid over 15 pixels, and two fingers on
one button are one tap. A second finger can tap an instrument, a friend, Mute, Stop all or Leave
tune while the first goes on swinging. The help and the books don't open while another finger is
down, since they would cover the swing.

- *Proved:* Letting go offers the swing only if that press's count of its travel is over 15 pixels.
  Until it is, pressing, moving and lifting leave the keys' swing as it was. A key press that's
  marked as a repeat never offers the swing.
- *Only tested:* The count is the pixels that the pointer has really gone, and the page marks the
  repeats. A tap acts exactly once, in whatever order the fingers land and lift, and a tap on a
  friend stops her, whatever is swung across her.

### Sound

Pitch wavers as the tip nears and leaves each ear. The waver is about a third of its real size, so
that it doesn't blur neighboring notes. A note fades in 90 ms, and an echo follows it for up to
1.6 s, but no new sound is made below the threshold. A hidden tab is paused and silent.

- *Proved:* Each swing that's sounding has its own voice, and a silent swing or an empty hand has
  none. Before it reaches the ears, a note's voice has exactly its harmonic's frequency and at least
  half strength, and a growl's has the frequency of its own slat's spin. The synthesizer keeps a
  tone for each voice that it's given, and marks every other tone to fade.
- *Proved:* An ear hears a tip sharp if it's nearing and flat if it's leaving, though the very
  slightest drift may round to in tune. That covers tips up to 100 m away and 10 km/s.
- *Only tested:* The speakers play those frequencies, and a note fades to nothing. The tip that's
  heard is the one that's drawn, whoever has it and while it's thrown. Each ear is on its own side,
  in the picture and at the speakers, with the right loudness and size of waver.
- Nothing checks the echo's length, or that it sounds pleasant.

### Chords

A chord counts in any octave, once it has been held for a second and a half with no stray note.
Hiding the tab starts that time again. The chord book and the tune book are kept in this browser,
and a book that can't be read is an empty one. All of this is *only tested*.

### Tunes

Choosing a tune starts it afresh, and its steps take the place of the chord to try for. Leave tune,
choosing a chord or reloading abandons it.

One step is due at a time, with no time limit, and only what your own swing does after that counts,
coasting included. A note is done after one unbroken second, on any tube that has it in that octave.
A "wind" is done when that slat reverses while it's growling. A "give" is done when a friend accepts
that sound, and steady turns from before it came due count toward the handover.

Any other note that lasts two unbroken seconds is one slip, however long it goes on, and a slip
never sets you back. Silence, growls and the note to be given aren't slips. Nor is a note that has
just done a step or made a slip, until it breaks off and comes back. Hiding the tab restarts both
timings, but doesn't break a note off. The book keeps each finished tune's fewest slips.

- *Proved:* A tune starts with nothing done, and nothing skips a step, undoes one or forgets a slip.
  Given a swing's ticks and handovers, steps are done and slips are made exactly as above, and
  restarting the timings changes neither.
- *Proved:* Recording an unfinished tune changes nothing. A finished one leaves the lower of its
  slips and its old best, and no other tune's best changes.
- *Only tested:* The tune hears only your own swing, a refused handover gives nothing, and hiding
  the tab restarts the timings. Each tune has the right steps, and a name such as "G4" or "Bull"
  stands for the right sound. The bests are saved and read back, with two tabs open too.
- *Only tested:* A tune never changes what sounds or when a handover is accepted, and starting,
  finishing and leaving one keep the swings.

### What you see

No claim covers any of this. Page tests play it, and read back the gauges, tags and ribbons.

- Ribbons in the sky show what your left ear heard flowing left, and what your right ear heard
  flowing right. Height is pitch, and thickness is loudness.
- The coach says what to do. It's green only while it says "Steady!", though the ring may be green
  at other times.
- Stars mark the instruments and the rung for a tune's due step. If your instrument can do the step,
  a firefly circles the ring in place of the ring's own dot. It goes at the pace for the middle of
  the note, or once a second for a slat, and following it gives that sound.
- The firefly turns to go your way round once your hand and the swing have both gone the other way
  for a third of a second. It's clockwise again when they stop.
- When you finish a tune, the friends cheer silently for three seconds, but one who has "Ready!" or
  "Not yet!" to say says that.
- Reduced motion leaves out the ribbons and the firefly. High contrast hides the gauge's needle and
  lit rung.
- An upright or square window has the tall picture, if it's at least 420 pixels high.
- A window is smaller than a phone's if it's under 320 pixels high, or under 568 wide unless it's
  upright and at least 540 high. It leaves out the title and the instruments' pictures, and shows
  only the latest toast. It also shows only a tune's due and next steps, as does any upright window
  under 620 high. Below 320 by 256, things may overlap.

## The code

The code is in site/src, where a .tests file tests the file or the subject that it's named for.

| Files | What they hold |
|-|-|
| air, vector | The units and the geometry that the rest share |
| tube, slat, notes, instrument | What can be swung, the rules for its sound, and the notes' names |
| control, press, grasp, stirrer | What leads your hand: a pointer, told from a click and smoothed, or the keys |
| hand, feel | How your hand moves, and how it feels its own pace |
| whirl, flow | An instrument in motion, and the air that follows it |
| streak, player, band | Steady turns, you, and the handover to your friends |
| ears, mix | What each ear hears |
| chords, chord_book | The chords, and which of them you've found |
| tunes, attempt, bests, tune_book | The tunes, one go at a tune, the best scores, and their book |
| coach, stars, firefly, ribbons | What's said and shown about your playing |
| layout, placing | The wide and tall pictures, and where the friends stand in them |
| app, play, commands | The page, its state and frame loop, and its keys |
| audio/ | The synthesizer, which runs on the audio thread, and its wiring |
| views/ | The picture, in SVG, and the controls, with their style sheets |
| ../style.css, ../sizes.css | The page's own styles, and the names for the sizes of window |
| gestures.tests, pointer.tests, stirring.tests | The tests' helpers: keys and buttons, a pointer, and paths with no page |

The scripts in test/ play the built page in Chromium, with the helpers in test/lib. The first four
run in real time, and the rest step the frames by hand.

- speakers.mjs hears a note, both slats, Mute and a hidden tab.
- ears.mjs hears the sound wheel and waver with the drawn tip, and all five voices at once, with
  each friend on her own side.
- no_audio.mjs checks that a browser with no audio says so, and can still be played.
- tap_after_swing.mjs checks that a tap straight after a swing isn't lost.
- settling.mjs draws long runs of loops.
- stopping.mjs aims at the friends through a swing.
- right_button.mjs checks that the right mouse button neither stops a friend nor takes the swing.
- room.mjs checks that the title, the chord's name, the buttons, the steps and the friends are clear
  of each other, with a tune and without. It tries over 400 windows, with one set of fonts and one
  toast at a time.

The page uses Stet's look, icons, dialog, toasts, tooltips and shortcuts, and uses Tailwind only to
name the sizes of window. It leaves out extra/gestures, which turns pointers into pans and zooms,
since a swing needs the path of just one pointer.
