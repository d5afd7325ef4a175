# Almost Asleep

Ida is dropping off in a creaking house, and you're the small ghost who looks after it. She gets
used to whatever repeats, and jolts at any change, even a sudden silence. Keep her asleep until six,
which takes about three minutes. Every noise is tuned to one lullaby, so a good night turns into
music. In the morning there's a graph of each near awakening, and you can listen to it all again.

The page synthesizes all of its sound. It's written in Stet, whose pages are experimental.

    stet run --watch       # serves the page, and needs Node 22.15 or later
    stet test --scripts    # needs Chromium. Only the scripts check the sound and high contrast
    stet prove

## How to play

Pick anything in the house to tiptoe over to it. Whatever needs you has a red flag.

| Move | What it's for | Key |
|-|-|-|
| Go to the next trouble, or the next thing | Walking takes time | N, ← → |
| Hurry | It's faster, but the floor squeaks | H |
| Softer, Louder | Stops a new noise from swelling. Small changes startle least | ↓ ↑ |
| Nudge | Puts one stray beat back in time, if the two lights are meeting | Space |
| Catch it, Keep it going | Saves the pan from falling, or the clock from running down | Space |
| Let it fade | Turns off a hum that's no longer needed, too slowly to disturb her | Space |
| Stop | Silences a thing at once, which she may not thank you for | X |

The radio covers high sounds, the fan middle ones and the furnace low ones, but each drowns the
music in its range too. "In her ear" shows what she expected and what she heard, so the game can be
played muted (M). P pauses it, and carries on from any pause. M also works during a pause and on
the morning's report.

On the report, a click, a tap or a sideways drag on the graph chooses where to listen from, and so
do the arrow keys. A swipe up or down only scrolls.

It can be played on a phone from 320 pixels wide. On a phone that's on its side, the controls are
beside the house. It can also be played in high contrast (the browser's forced colors), whether
that's dark or light.

### With the windows open

"Open the windows", on the first screen, adds three visitors to any night. They come once each, in
an order that's drawn for the night, at 12:30, 2:30 and 4:30 am, and stay for 40 minutes.

| Visitor | Its call | Range | Covered by |
|-|-|-|-|
| Owl | hoot | high | radio |
| Dog | bark | middle | fan |
| Train | clank | low | furnace |

A visitor calls on four steps of each bar, drawn afresh, four notches loud. She hears it as she does
a rhythm, but it can't be tended and is never part of the music. It's announced 40 minutes ahead,
and picking it takes you to its hum, which is "needed" until it's at four notches. The hum drowns
the music in its range, so let it fade afterward, or make the rhythms louder than it. The graphs
shade each visit, and the morning says how many of its calls startled her.

Once its visitor has gone, a hum is "no longer needed", and N leads to it when nothing has a red
flag. Of two, that's the louder, or else the one whose visitor left first. Press "Let it fade" there,
and you're free to go. It reads "fading", never gets louder or becomes "about to stop", and is off
within an hour. Softer, Louder or Stop ends the fade. A hum that's already about to stop has to be
kept going first.

## The rules, and how they're checked

A night is 672 *steps*, and eight steps make a *bar*, which is five minutes on the night's clock. A
*rhythm*, such as the clock, strikes a few times a bar. A *hum*, such as the fan, never lets up. Each
startle adds to Ida's *unrest*, which her meter shows, and which wakes her at 100%.

The proofs are about the game's rules. Whatever the page draws or says is only tested, and so are
the keys, the buttons, the advice, walking and the weather. No proof rules out a panic.

### Ida

- **She's startled by the difference between what she expected and what she heard.**
  - Proved: while she's asleep, a sound startles her exactly when it isn't what she expected and
    isn't wholly masked. With nothing to cover it, the startle is the difference squared, divided by
    16 (or 32 for a hum) and rounded up. A larger change is never gentler, and losing a sound is just
    as bad as gaining it. Her unrest gains those startles and nothing else. While she lies awake, it
    gains nothing.
  - Only tested: the size of a partly masked startle, how fast unrest wears off, and that stopping
    the clock is worse than dropping the pan.
- **She hears the same events as the player.**
  - Proved: a step's notes are the sounds that she heard in it, once each and just as loud. The
    speaker is given no other notes, and none while it's muted. The synthesizer plays each note that
    it's given. Beginning, resuming and listening each switch the speaker on. Your moves reach her
    only through sound. The proofs about the speaker rely on Stet's experimental model of a page.
  - Only tested: that each step reaches the synthesizer whole, once and on time, and that the night
    waits while the sound is suspended. So is the sound itself: that it comes out, and that each
    source can be heard and grows with its loudness.
- **She learns whatever repeats.**
  - Proved: she learns at every step, awake or asleep. When a sound or a silence is just as it was a
    bar ago, what she expects moves at least two fifths of the way to it, and never past it. Except
    for a hum, a sound has to come in two bars running before she expects more of it.
  - Only tested: that nine repeats teach her a sound exactly, and that she goes to bed knowing the
    clock.
- **A sound masks only others in its own pitch range.**
  - Proved: nothing in another range changes a startle. A sound that's just as she expected hides
    any change in its range that's no louder. Only a sound that she both expected and heard, at
    least as loud, can wholly hide a change. Masking never makes a startle worse. Each note is
    pitched in its source's range.
  - Only tested: which sources are in each range, and that most of each one's energy really is there.
- **Each awakening names one cause.**
  - Proved: she wakes exactly when her unrest reaches 100%. Each startle is put down to its source's
    sound if there was more than she expected, or to its silence if there was less. The cause that's
    named has the largest share of the unrest that woke her, and never changes afterward.
  - Only tested: that the oldest startles wear off first, and who wins a tie.
- **Three awakenings end the night.**
  - Proved: each keeps her awake for four bars. She gives up at the third, and otherwise the night
    runs until six. She hears each step as its time comes, and nothing once the night has ended.

### Nudge

- **A click within half a second after a lit one on the same thing is never a bump.**
  - Proved: that holds for every lit click, whatever is done in between.
  - Only tested: that a click just after a bump does nothing, and that any other unlit click is a
    bump. So is when the button is lit.
- **Each pulse puts only one of a thing's beats right.**
  - Proved: the first lit click on a thing in each pulse puts one beat right, and no other move does.

### Visitors and their hums

- **A visitor calls only during its visit, after its whole warning, and no move changes its calls.**
  - Proved: with the windows open, three different visitors come, at 12:30, 2:30 and 4:30 am. Each
    calls four times a bar for eight bars, four notches loud, on steps that are fixed at bedtime. Its
    warning runs from 40 minutes before the visit until the visit ends.
  - Only tested: that the order and the steps are drawn afresh.
- **A hum at four notches covers its visitor, once she's used to the hum.**
  - Proved: while she both expects and hears the hum at four notches or more, its visitor doesn't
    startle her, by a call or by a silence.
  - Only tested: that following the advice gets the hum there in time.
- **A visitor is never part of the music.**
  - Proved: only a rhythm is ever in the music, has a lane in the report or counts toward the
    percentage.
- **A fading hum never gets louder, and is off within the hour, unless you step in or the night
  ends.**
  - Proved: a fade starts from where the hum is set, and only goes down from there. So if you press
    Louder just before "Let it fade", she still hears that rise. The hum is silent within an hour,
    and is never "about to stop". Only Softer, Louder or Stop at that hum ends the fade early, and
    each leaves it on a whole notch.
  - Only tested: which hums can be left to fade, that a fade is gradual, and that the music comes
    back. So is her meter staying at 0% in a steady house, which has one exception, given below.
- **N and the link lead to a hum that's no longer needed, after anything with a red flag.**
  - Proved: they lead only to something with a red flag, or to such a hum when nothing has one. They
    never lead to a fading hum.
  - Only tested: which things have a flag or are no longer needed, that N leads anywhere when it
    should, and which of two it picks.
- **Until "Let it fade" is pressed, a night is as it was before hums could fade.**
  - Proved: nothing else starts a fade.
  - Only tested: that 30 nights with the windows open have the same notes, unrest, music, marks and
    stars as before.
- **With the windows shut, a night is as it was before they could open.**
  - Proved: she hears no visitor.
  - Only tested: the same comparison, on 54 nights.

### The graph and the report

- **The graph shows every near awakening.**
  - Proved: each *spell* of unrest has exactly one mark, at its peak. A spell starts at 50% and ends
    below 40%, or below 50% once it has reached 70%. So two peaks in one spell share a mark. Each
    mark has the unrest that she really had then, and the list has them all, in order. Marks that
    would overlap go in different rows, given how large a mark is.
  - Only tested: the cause that a near awakening names, which of two equal peaks is marked, and that
    the marks really are clear of each other on a screen that's 320 pixels wide or more.
- **The graph shows what her meter showed, and is at "awake" exactly when she is.**
  - Proved: a step's height is 100% exactly when she's awake, and otherwise it's her unrest, rounded
    down. Her meter is the latest height, and no earlier one ever changes. The red bands are just
    the steps that she was awake.
- **The report gives each visit that began.**
  - Proved: it has just the visits whose first step sounded, and counts the calls that she heard.
  - Only tested: how many of those calls startled her.
- **Each star is earned when its label says.**
  - Proved: there's one for reaching six. If you do, there's another if she never woke, and another
    for 75% music or more. The percentage counts each rhythm from its first sound, and is rounded
    down.
  - Only tested: which rhythms are in the music at each step, and keeping your best stars.

It's also proved that a noise that's "getting louder" isn't already at its loudest.

### The tests

A separate model, in plain_sleeper.tests, rebuilds whole nights from the played notes alone, in each
kind of weather, with the windows shut and open. The morning's graph, causes, figures and stars are
compared with it, and so is the number of calls that startled her.

Two scripts in site/test record the waveform in Chromium. night_aloud.mjs plays the built page, and
each_sound.mjs plays every source alone through the real speaker. They render into memory, with
their own stand-in for a browser's rule that sound needs a click. So no test uses a loudspeaker or
another browser, and nobody has yet judged the sound by ear.

Phones and high contrast are only tested, in Chromium's emulation and not on a real device.

- phones.tests checks that no notch is under 6 pixels wide and that nothing sticks out, on six
  upright screens and on eight that are on their sides, from 568 by 320. On those eight, the house,
  the notice, her meter and the controls have to be in view together.
- reel.tests draws scrolls over the morning's graph, which must never start, move or stop the replay.
- The script high_contrast.mjs takes pictures of the first screen, a night and the report in both
  schemes, and measures the contrast of their words and shapes, apart from the pictures and shading.

## Choices that the brief left open

- She expects a loudness from each thing at each of a bar's eight steps. She doesn't follow the
  melody, so the lullaby's changes of chord don't startle her.
- She doesn't learn a sound that comes less often than once a bar, so it goes on startling her.
- One bump on a beat raises what she expects there, and she misses it a little in the next bars.
- The pitch ranges meet at middle C, and two octaves above it. A sound's overtones and noise spill
  over those edges, but it masks and is masked only in its own range.
- Only the familiar part of a sound masks another. She takes to a hum faster than to a rhythm.
- After waking she lies listening for four bars, and can't be woken again in that time. The
  graph fills that stretch in red, up to the last step that she's awake.
- A spell of unrest starts at 50% of the way to waking, and ends below 40%. Once its peak is 70% or
  more, it ends below 50%. It's marked at its peak, as an awakening or else as a near one.
- Waking clears her unrest, and so ends a spell. A crash just as she drops off again starts a new
  one with its own mark, even though the graph's line hasn't come down in between.
- A rhythm is in the music when it's at least two notches loud, not drowned out and close to what
  she expects. Each one helps her settle. "Music" is the share of their time that the rhythms spent
  that way, counted from the first sound of each.
- A mark that would hide another is lifted above the graph, on a stem that rises from its peak.
- A visitor's familiar calls mask the rhythms in its range, as any familiar sound does. A rhythm that
  they hide is shown as "settling in", since there's no hum to lower.
- A hum is "no longer needed" for as long as it has been on ever since its visitor left. If it stops
  and is turned on again, it's an ordinary hum.
- N and the link lead to such a hum only when there's no red flag at all, even on the thing that the
  ghost is at or heading for. They pass over the hum that it's at or heading for.
- A fade lingers for a bar, while she may still be listening for the visitor, and then loses a notch
  in every two and a half bars. From four notches it takes 55 minutes. From five it begins at once,
  to be off in time. Then the hum reads "off", and never "missed".
- She hears a fade as she does any change, but it's slow enough to wear off as it comes. The one
  exception is three fades at once with no music at all, which can lift her meter to 5%.
- A fading hum's dial fills its last notch in part. A screen reader counts that as a whole notch.
- Softer and Louder take a fading hum to the next whole notch below or above where it has got to.
- A call that comes while she lies awake counts among a visit's calls, but doesn't startle her. The
  one that wakes her does. A missing call may add to her unrest, but isn't counted as a call.
- She earns her stars even if she's awake at six, since only a third awakening loses the night.
- A click on Nudge while it's unlit is no bump if it comes within half a second after a lit click on
  that thing, or after a bump of it. It does nothing, and starts no half second of its own. Any other
  unlit click is a bump, so clicking away doesn't pay. Space does the same.
- Each pulse puts only one of a thing's beats right, but a nudge of another thing always counts.
- Pausing or leaving the tab stops the night, so it's no silence to her. No key moves the ghost or
  tends anything during a pause. A shortcut's key that's held down counts once.
- Muting affects only you, and ends neither a pause nor a replay. Notes that have begun ring out.
- Unless it's muted, the night also stands still while the browser suspends the sound or is slow to
  start it, and pauses if that lasts a second. A replay waits likewise, and then stops. If the sound
  never starts, the pause offers to carry on muted.
- A window counts as a phone on its side if it's at most 480 pixels high and at least 560 wide. The
  night's graph and "In her ear" are then below the rest, and the smallest such phone has no title.
- In high contrast, the house and its flags keep their own colors, and so does the red of a jolt or
  an awakening. The pitch ranges lose theirs, and a lit Nudge swaps its two colors.
- The browser keeps your best stars for each night, with the windows shut and with them open. A
  reload abandons the night in progress, and shuts the windows. "Choose a night" leaves them be.

## Limits

- A narrow house's flags can overlap, and a tap there goes to the one on top.
- Each click on the "Go to" link counts, so a double click can lead on to the next trouble.
- A drowned rhythm's advice is the same while its hum fades, though waiting would bring it back.

## The code

In site/src, rules/ has the game, with no vars or views. Start with hearing.stet and sleeper.stet.
game.stet runs it, audio/ plays it, picture/ draws the house and views/ has the rest of the page.

The page uses Stet's look, icons, dialog, tooltips and shortcuts. It leaves out extra/data_table,
since the morning's list is a few sentences that are numbered to match the graph, and toasts, since
an awakening is announced beside her face and a toast would cover the game on a phone. For that
reason a visitor's notice is a strip of its own too. The three nights are buttons and not tabs,
since they choose a setting and have no panels.
