# Almost Asleep

This is a game for a browser. Ida is dropping off in a creaking house, and you're the small ghost
who looks after it. She gets used to whatever repeats, and jolts at any change, even a sudden
silence. Keep her asleep until six, which takes about three minutes. The page synthesizes every
noise and tunes it to one lullaby, so a good night turns into music. In the morning there's a graph
of each near awakening, and you can listen to it all again.

## Starting it

It's written in Stet, whose pages are experimental. You need `stet`, and Node 22.15 or later. Run
this in the project's folder, and then open <http://127.0.0.1:8080> in a browser.

    stet run --watch

## The first half minute

1. Leave "A still night" chosen and the windows shut, and press "Put out the light". It's 11:00 pm,
   and the page says "Ida is sound asleep" and "Lulled by 1 familiar sound." That's the clock.
2. At 11:05 the radiator gets a red flag, "getting louder". Press N, and the ghost tiptoes over. The
   advice is "Make it softer by a notch, and it will stop growing."
3. Once the ghost is there, press ↓. The radiator is now "out of time", and the main button says
   "Nudge it into time: 3 to go".
4. Two lights slide along that button. Press Space just as they meet, three times in all. The flag
   goes, and the radiator is "settling in".
5. At 11:35 there's another flag, which differs from night to night. If the radiator is "getting
   louder" again, repeat steps 3 and 4, and if it's "out of time", just step 4. For anything else,
   press N, and then Space once the main button says "Catch it" or "Keep it going".
6. At 12:00 am she hasn't woken, and the page says "Nothing else needs you just now."

## How to play

Pick anything in the house to tiptoe over to it. Whatever needs you has a red flag.

| Move | What it does | Key |
|-|-|-|
| Go to the next trouble, or the next thing | It starts a walk, which takes time. | N, ← → |
| Hurry | It's faster, but the floor squeaks. | H |
| Softer, Louder | Either stops a new noise from swelling. Small changes startle least. | ↓ ↑ |
| Nudge | It puts a stray beat back in time. | Space |
| Catch it, Keep it going | It saves the pan from falling, or the clock from running down. | Space |
| Let it fade | It slowly turns off a hum that's no longer needed. | Space |
| Stop | It silences a thing at once, which she may not thank you for. | X |
| Pause | It stops the night, and carries on from any pause. | P |
| Mute | It silences the page. "In her ear" still shows what she expected and heard. | M |

## The rules

SPEC.md is the brief, and the details here are the choices that it left open. A night is 672
*steps*, and eight steps make a *bar*, which is five minutes on the night's clock. A *rhythm*, such
as the clock, strikes a few times a bar. A *hum*, such as the fan, never lets up. Each startle adds
to Ida's *unrest*, which her meter shows, and which wakes her at 100%.

What's marked *Proved* holds for every input, though no proof rules out a panic. Everything else is
only tested. That includes whatever the page draws or says, the keys, the buttons, the advice,
walking and the weather.

### Ida

**She's startled by the difference between what she expected and what she heard.**

- *Proved:* While she's asleep, a sound startles her exactly when it isn't what she expected and
  isn't wholly masked. With nothing to cover it, the startle is the difference squared, divided by
  16 (or 32 for a hum) and rounded up. A larger change is never gentler, and losing a sound is just
  as bad as gaining it. Her unrest gains those startles and nothing else.
- *Only tested:* The tests check the size of a partly masked startle, how fast unrest wears off, and
  that stopping the clock is worse than dropping the pan.

**She hears the same events as the player.**

- *Proved:* A step's notes are the sounds that she heard in it, once each and just as loud. The
  speaker is given no other notes, and none while it's muted. The synthesizer plays each note that
  it's given. Beginning, resuming and listening each switch the speaker on. Your moves reach her
  only through sound. The proofs about the speaker rely on Stet's experimental model of a page.
- *Only tested:* Each step reaches the synthesizer whole, once and on time. The sound comes out, and
  each source can be heard and grows with its loudness.

**She learns whatever repeats.** She expects a loudness from each thing at each step of a bar. She
doesn't follow the melody, so its changes of chord don't startle her. A sound that comes less often
than once a bar goes on startling her. One bump on a beat raises what she expects there, and she
misses it a little in the next bars.

- *Proved:* She learns at every step, awake or asleep. When a sound or a silence is just as it was a
  bar ago, what she expects moves at least two fifths of the way to it, and never past it. Except
  for a hum, a sound has to come in two bars running before she expects more of it.
- *Only tested:* Nine repeats teach her a sound exactly, she takes to a hum faster than to a rhythm,
  and she goes to bed knowing the clock.

**A sound masks only others in its own pitch range.** The radio covers high sounds, the fan middle
ones and the furnace low ones, but each drowns the music in its range too. The ranges meet at middle
C and two octaves above it. Overtones and noise spill over those edges, but that masks nothing.

- *Proved:* Nothing in another range changes a startle. A sound that's just as she expected hides
  any change in its range that's no louder. Only the familiar part of a sound masks, so only one
  that she both expected and heard, at least as loud, can wholly hide a change. Masking never makes
  a startle worse. Each note is pitched in its source's range.
- *Only tested:* The tests check which sources are in each range, and that most of each one's energy
  really is there.

**Each awakening names one cause, and three end the night.**

- *Proved:* She wakes exactly when her unrest reaches 100%. Each startle is put down to its source's
  sound if there was more than she expected, or to its silence if there was less. The cause that's
  named has the largest share of the unrest that woke her, and never changes. Waking clears her
  unrest. She then lies awake for four bars, in which she gains none and can't be woken again. She
  gives up at the third awakening, and otherwise the night runs until six. She hears each step as
  its time comes, and nothing once the night has ended.
- *Only tested:* The tests check that the oldest startles wear off first, and who wins a tie.

**Familiar rhythms make the music, and each one helps her settle.** A rhythm is in the music when
it's at least two notches loud, not drowned out and close to what she expects. The report's "Music"
is the share of their time that the rhythms spent that way.

- *Proved:* Only a rhythm is ever in the music, has a lane in the report or counts toward that
  share, so a visitor never does. The share counts each rhythm from its first sound, and is rounded
  down.
- *Only tested:* The tests check which rhythms are in the music at each step.

### Tending

**Nudge works only while it's lit.** That's as its two lights meet, on a *pulse* that comes twice a
bar. An unlit click bumps the thing, unless it comes within half a second after a lit click on that
thing or a bump of it. Then it does nothing, and starts no half second of its own, so clicking away
doesn't pay. Space counts as a click.

- *Proved:* The first lit click on a thing in each pulse puts one of its beats right, even if
  another thing has had that pulse too, and no other move does. A click within half a second after a
  lit one on the same thing is never a bump, whatever is done in between.
- *Only tested:* The tests check when it's lit, and what every other unlit click does.

**A noise that's "getting louder" isn't already at its loudest.** That's proved.

**N and the "Go to" link lead to a red flag first, and then to a hum that's no longer needed.** They
pass over the thing that the ghost is at or heading for, but a flag even there holds the hums back.
Of two such hums they pick the louder, or else the one whose visitor left first.

- *Proved:* They lead only to something with a red flag, or to such a hum when nothing has one. They
  never lead to a fading hum.
- *Only tested:* The tests check which things have a flag or are no longer needed, that N leads
  anywhere when it should, and which of two it picks.

### With the windows open

"Open the windows", on the first screen, adds three visitors to any night.

| Visitor | Its call | Range | Covered by |
|-|-|-|-|
| Owl | hoot | high | radio |
| Dog | bark | middle | fan |
| Train | clank | low | furnace |

**Each visitor comes once, after its whole warning, and can't be tended.** She hears it as she does
a rhythm, so its familiar calls mask the rhythms in its range. One that they hide is shown as
"settling in", since there's no hum to lower.

- *Proved:* Three different visitors come at 12:30, 2:30 and 4:30 am, and stay for 40 minutes. Each
  calls four times a bar, four notches loud, on steps that are fixed at bedtime, and no move changes
  that. Its warning runs from 40 minutes before the visit until the visit ends. With the windows
  shut, she hears no visitor.
- *Only tested:* Their order is drawn afresh for each night, and their steps for each bar.

**A hum at four notches covers its visitor, once she's used to the hum.** Picking the visitor takes
you to its hum, which is "needed" until it's that loud. To get back the music that it drowns, make
the rhythms louder than it, or let it fade afterward.

- *Proved:* While she both expects and hears the hum at four notches or more, its visitor doesn't
  startle her, by a call or by a silence.
- *Only tested:* Following the advice gets the hum there in time.

**A hum that's "no longer needed" can be left to fade.** It reads that way for as long as it has
been on ever since its visitor left. If it stops and is turned on again, it's an ordinary hum, and
if it's about to stop, it has to be kept going first. After "Let it fade" you're free to go. The hum
reads "fading", and lingers for a bar while she may still be listening for the visitor. Then it
loses a notch in every two and a half bars, which takes 55 minutes in all from four notches. From
five it begins at once, to be off in time. At the end it reads "off", and never "missed". Meanwhile
its dial fills the last notch in part, and a screen reader counts that as a whole one.

- *Proved:* Only "Let it fade" starts a fade. It starts from where the hum is set, and only goes
  down, so if you press Louder just before, she still hears that rise. The hum is never "about to
  stop", and is silent within an hour unless the night ends or you step in. Only Softer, Louder or
  Stop at that hum ends the fade early, and each leaves it on a whole notch.
- *Only tested:* Softer and Louder go to the next whole notch below or above where it has got to.
  The fade is gradual, and the music comes back. She hears it as she does any change, but it wears
  off as it comes, so in a steady house her meter stays at 0%. The one exception is three fades at
  once with no music at all, which can lift it to 5%. The tests also check which hums can fade.

### The graph and the report

On the report, a click, a tap or a sideways drag on the graph chooses where to listen from, and so
do the arrow keys. A swipe up or down only scrolls.

**The graph marks every awakening and near awakening.** A *spell* of unrest starts at 50% and ends
below 40%, or below 50% once it has reached 70%. Waking ends it too, so a crash just as she drops
off again starts a new one, even though the graph's line hasn't come down. A mark that would hide
another is lifted above the graph, on a stem that rises from its peak.

- *Proved:* Each spell has exactly one mark, at its peak, so two peaks in one spell share a mark.
  Each mark has the unrest that she really had then, and the list has them all, in order. Marks that
  would overlap go in different rows, given how large a mark is.
- *Only tested:* The tests check the cause that a near awakening names, which of two equal peaks is
  marked, and that the marks really are clear of each other from 320 pixels wide.

**The graph shows what her meter showed, and is at "awake" exactly when she is.** A red band runs up
to the last step of each stretch that she lay awake.

- *Proved:* A step's height is 100% exactly when she's awake, and otherwise it's her unrest, rounded
  down. Her meter is the latest height, and no earlier one ever changes. Those stretches are just
  the steps that she was awake.

**The graphs shade each visit that began, and the report says how many calls startled her.**

- *Proved:* It has just the visits whose first step sounded, and counts the calls that she heard,
  awake or asleep.
- *Only tested:* A call while she lies awake doesn't startle her, but the one that wakes her does. A
  missing call may add to her unrest, but isn't counted as a call.

**Each star is earned when its label says.**

- *Proved:* There's one for reaching six, even if she's awake then. If you do, there's another if
  she never woke, and another for 75% music or more.
- *Only tested:* The browser keeps your best stars for each night, with the windows shut and open.

### The page

All of these are only tested.

- Pausing or leaving the tab stops the night, so it's no silence to her. No key moves the ghost or
  tends anything during a pause. A shortcut's key that's held down counts once.
- Muting affects only you, and notes that have begun ring out. M also works during a pause and on
  the report, and ends neither a pause nor a replay.
- Unless it's muted, the night stands still while the browser suspends the sound or is slow to start
  it, and pauses if that lasts a second. A replay waits likewise, and then stops. If the sound never
  starts, the pause offers to carry on muted.
- A reload abandons the night in progress, and shuts the windows. "Choose a night" leaves them be.
- It can be played on a phone from 320 pixels wide. A window counts as a phone on its side if it's
  at most 480 pixels high and at least 560 wide. The controls are then beside the house, the night's
  graph and "In her ear" are below the rest, and the smallest such phone has no title.
- It can be played in high contrast (the browser's forced colors), dark or light. The house and its
  flags keep their own colors, and so does the red of a jolt or an awakening. The pitch ranges lose
  theirs, and a lit Nudge swaps its two colors.

## Limits

- A narrow house's flags can overlap, and a tap there goes to the one on top.
- Each click on the "Go to" link counts, so a double click can lead on to the next trouble.
- A drowned rhythm's advice is the same while its hum fades, though waiting would bring it back.

## Checking it

These prove the claims and run the tests, which need Chromium. Only the scripts, in site/test, check
the sound and high contrast.

    stet prove
    stet test --scripts

- plain_sleeper.tests is a separate model, which rebuilds whole nights from the played notes alone,
  in each kind of weather, with the windows shut and open. The morning's graph, causes, figures and
  stars are compared with it, and so is the number of calls that startled her.
- pinned_nights.tests pins the notes, unrest, music, marks and stars of 54 nights with the windows
  shut, and of 30 with them open in which no hum is left to fade.
- readme_example.tests plays the first half minute, as it's given above.
- phones.tests checks that no notch is under 6 pixels wide and that nothing sticks out, on six
  upright screens and on eight that are on their sides, from 568 by 320. On those eight, the house,
  the notice, her meter and the controls have to be in view together.
- reel.tests draws scrolls over the morning's graph, which must never start, move or stop a replay.
- night_aloud.mjs records the built page's waveform, and each_sound.mjs records every source alone
  through the real speaker. They render into memory, with their own stand-in for a browser's rule
  that sound needs a click.
- high_contrast.mjs takes pictures of the first screen, a night and the report in both schemes, and
  measures the contrast of their words and shapes, apart from the pictures and shading.

Phones and high contrast are tried only in Chromium's emulation. No test uses a real device, a
loudspeaker or another browser, and nobody has yet judged the sound by ear.

## The code

In site/src, rules/ has the game, with no vars or views. Start with hearing.stet and sleeper.stet.
night.stet joins the sleeper to the house, the visitors and the player's moves. nudge.stet has all
of Nudge's rules, spells.stet has the proofs about the graph's marks, and advice.stet says what each
thing needs and chooses the main move. Outside rules/, game.stet runs the night, audio/ plays it,
keys.stet reads the keyboard, picture/ draws the house and views/ has the rest of the page.

Tests are filed beside what they check. The page's tests share the helpers in playing.tests, and the
rules' tests share those in rules/staging.tests and the player in rules/good_ghost.tests. The spec
functions, plain_sleeper.tests and the rule for Nudge in rules/nudge.tests look like copies of the
code on purpose. Keep them apart from it, so that one slip can't change both.

The page uses Stet's look, icons, dialog, tooltips and shortcuts. It leaves out extra/data_table,
since the morning's list is a few sentences that are numbered to match the graph, and toasts, since
an awakening is announced beside her face and a toast would cover the game on a phone. For that
reason a visitor's notice is a strip of its own too. The three nights are buttons and not tabs,
since they choose a setting and have no panels.
