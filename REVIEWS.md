# Reviews

## 2027-01-08, at cd7595b

One small bug, in the controls. I found none in the sleeper's rules, the report or the saved stars.

### Bug: the second half of a double click on Nudge can be a bump

- **Input.** Begin a still night, go to the radiator and wait until it's out of time. Click Nudge
  150 ms before a pulse. Then double-click it, 240 ms and 370 ms after that pulse. The button is
  still lit for the first of those two clicks. It's the same if the earlier nudge is a double click.
- **The right answer.** One beat is put right, and there's no bump. README.md says that "the second
  half of a double click on Nudge is never a bump, if it comes within half a second", and this one
  came 130 ms after its first half.
- **What it did.** The button read "Bumped it! Wait for the lights to meet", and the radiator
  sounded an extra knock, three notches loud. It takes two nudges in one pulse, so it's minor.

### For the owner to decide

README.md gives the first two as choices.

1. **Three fades at once can raise her meter,** though the ticket says that in a steady house a fade
   doesn't raise it at all. The most that I saw was 5% with the clock off, 3% with it at three
   notches and 1% at four. With the clock left at six, or with only two fades, it stayed at 0%.
2. **A hum that stops and is brought back can't be left to fade.** Stop the fan after the dog has
   gone. It reads "missed", and the advice is "Bring it back, or ride it out". Back at four notches
   it reads "covering", with no "Let it fade", and N doesn't lead to it. So it's easy to leave it
   drowning the music, which is the chore that the ticket was about.
3. **A drowned rhythm's advice says "lower the fan" even while the fan is fading.** Doing so ends
   the fade, when waiting would have brought the rhythm back.

### What I tried

- 30 nights of the built page in Chromium, in each weather, with the windows shut and open, played
  by the advice with random keys mixed in. A separate model rebuilt each from the notes that reached
  Web Audio. The graph, meter, marks, causes, music figure and visitors' counts all agreed with it,
  and ten replays had the same notes as their nights.
- 930 nights of the rules alone, 450 of them with random moves, and 4,500 steady houses with one to
  three fades at mixed notches and times. Nothing panicked. Three stars can be earned in all six
  kinds of night, though my player got them in only 3 of 40 gales with the windows open, at best.
- A whole gale in real time, with the browser's own audio. It kept time and didn't clip.
- Real clicks and keys: the keys after a button is disabled or gone, each way out of a pause, a
  hidden tab, a pause just as the night ends, and seeking past the end of a short night. A double
  click on "Keep it going" doesn't also press "Let it fade".
- Best stars with a second tab, after a worse night, and with storage that's cut short or full.
- Screens 320, 390 and 1280 pixels wide. On the first two, a tap on a thing or its flag reaches it.

I didn't listen to the sound, or try any browser but Chromium.
