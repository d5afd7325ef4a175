# Reviews

## 2027-01-08, at cd7595b

One small bug, in the controls. I found none in the sleeper's rules, the report or the saved stars.

### Bug: the second half of a double click on Nudge can be a bump

- **Input.** Begin a still night, go to the radiator and wait until it's out of time. Click Nudge
  150 ms before a pulse. Then double-click it, 240 ms and 370 ms after that pulse. The button is
  still lit for the first of those two clicks. It's the same if the earlier nudge is a double click.
- **The right answer.** One beat is put right, and there's no bump. README.md says that "the second
  half of a double click on Nudge is never a bump, if it comes within half a second", and this one
  came 130 ms after its first half.
- **What it did.** The button read "Bumped it! Wait for the lights to meet", and the radiator
  sounded an extra knock, three notches loud. It takes two nudges in one pulse, so it's minor.

### For the owner to decide

README.md gives the first two as choices.

1. **Three fades at once can raise her meter,** though the ticket says that in a steady house a fade
   doesn't raise it at all. The most that I saw was 5% with the clock off, 3% with it at three
   notches and 1% at four. With the clock left at six, or with only two fades, it stayed at 0%.
2. **A hum that stops and is brought back can't be left to fade.** Stop the fan after the dog has
   gone. It reads "missed", and the advice is "Bring it back, or ride it out". Back at four notches
   it reads "covering", with no "Let it fade", and N doesn't lead to it. So it's easy to leave it
   drowning the music, which is the chore that the ticket was about.
3. **A drowned rhythm's advice says "lower the fan" even while the fan is fading.** Doing so ends
   the fade, when waiting would have brought the rhythm back.

### What I tried

- 30 nights of the built page in Chromium, in each weather, with the windows shut and open, played
  by the advice with random keys mixed in. A separate model rebuilt each from the notes that reached
  Web Audio. The graph, meter, marks, causes, music figure and visitors' counts all agreed with it,
  and ten replays had the same notes as their nights.
- 930 nights of the rules alone, 450 of them with random moves, and 4,500 steady houses with one to
  three fades at mixed notches and times. Nothing panicked. Three stars can be earned in all six
  kinds of night, though my player got them in only 3 of 40 gales with the windows open, at best.
- A whole gale in real time, with the browser's own audio. It kept time and didn't clip.
- Real clicks and keys: the keys after a button is disabled or gone, each way out of a pause, a
  hidden tab, a pause just as the night ends, and seeking past the end of a short night. A double
  click on "Keep it going" doesn't also press "Let it fade".
- Best stars with a second tab, after a worse night, and with storage that's cut short or full.
- Screens 320, 390 and 1280 pixels wide. On the first two, a tap on a thing or its flag reaches it.

I didn't listen to the sound, or try any browser but Chromium.

## 2027-01-08, at ba1ecb2

A second look at the same code, mostly on touch screens. It found three small bugs in the page, and
none in the rules. The Nudge bug above is still to be fixed. The touch screens were Chromium's
emulation, and not real phones.

### Bugs, worst first

1. **On a screen 320 pixels wide, the dial has no notches.**
   - **Input.** On a touch screen that wide, begin a night and pick the clock, or the fan.
   - **The right answer.** The dial shows six of the clock's seven notches lit. README.md names 320
     as a width that's tested, the advice counts in notches, and the ticket has a fading hum's dial
     follow it down.
   - **What it did.** Every notch was 0 pixels wide, so between Softer and Louder there was only the
     "used to" line. Half of Mute was off the right edge too. With a mouse, the clock's notches were
     0.2 pixels wide. On a touch screen they were 2 pixels wide at 344, and readable from 360.
2. **Scrolling the morning's report with a finger starts the replay.**
   - **Input.** On a touch screen 390 pixels wide, finish a night. Put a finger on the graph, and
     swipe straight up to reach "What disturbed her".
   - **The right answer.** The page scrolls and stays silent, since nobody asked to listen. The
     graph lies across the way to that list, so this is an ordinary swipe.
   - **What it did.** The page scrolled, and also began to play the night aloud from where the
     finger had landed. A second swipe moved the playhead again. Swiping down started it too, at
     widths of 320, 390 and 844.
3. **At 320 pixels, a tap on the radio's flag can send the ghost to the clock.**
   - **Input.** Play a gale with the windows open, until the radio is "needed" while the clock is
     "about to stop". I saw that at 12:05 am, with the owl due. Tap the middle of the radio's flag.
   - **The right answer.** Both flags can be read, and the ghost goes to the radio.
   - **What it did.** The clock's flag hid half of the radio's, so they read "nee about to stop",
     and the ghost went to the clock. A tap on the radio itself worked. From 360 up, I never saw the
     middle of a flag covered.

### For the owner to decide

1. **A double click on the "Go to" link leads away from the worst trouble.** With the cellar door
   about to slam and the radiator getting louder, I double-clicked "Go to the cellar door". The link
   changed after the first click, so the ghost set off for the radiator.
2. **A phone on its side can't show the house and its controls together.** At 844 by 390, only the
   top half of the house is in view, and Nudge is on the third screen down, while the night runs on.
3. **In a high-contrast mode (forced colors), her meter, the dial's notches and Nudge's two lights
   are all invisible,** though the advice says to nudge "just as the lights meet".

### What I tried

- Whole gales at seven screen sizes, from 320 by 568 to 1366 by 650, watching for covered flags and
  buttons that move. Taps on the morning's graph began the replay at the right step.
- 44 fades in the built page. Eight ran out within the hour, and Softer, Louder or Stop ended the
  other 36 at random points, each on the right notch. No dial rose in a fade, or moved in a pause.
- Eight nights with every visitor left uncovered. No visit's count of startles was at odds with the
  causes listed above it.
- Five nights in a row in real time with the browser's own audio, where memory and audio nodes
  didn't build up. One more, with the processor slowed six times, still ended on time.
- Sound that's interrupted, closed or refuses to resume, where "Carry on muted" worked each time.
  Sample rates of 8 and 192 kHz, and storage that's denied, raised no error at the start of a night.
- Leaving the page and coming back, which pauses the night, Caps Lock, Ctrl+P, and double presses
  of Pause and "Carry on". With a Cyrillic layout, the M key does nothing.

I didn't listen to the sound, or try any browser but Chromium.
