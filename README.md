# Almost Asleep

Ida is dropping off in a creaking house, and you're the small ghost who looks after it. She gets
used to whatever repeats, and jolts at any change, even a sudden silence. Keep her asleep until six,
which takes about three minutes. Every noise is tuned to one lullaby, so a good night turns into
music. In the morning there's a graph of each near awakening, and you can listen to it all again.

The page synthesizes all of its sound. It's written in Stet, whose pages are experimental.

    stet run --watch       # serves the page, and needs Node 22.15 or later
    stet test --scripts    # needs Chromium. Only the scripts listen to the sound
    stet prove

## How to play

Pick anything in the house to tiptoe over to it. Whatever needs you has a red flag.

| Move | What it's for | Key |
|-|-|-|
| Go to the next trouble, or the next thing | Walking takes time | N, ← → |
| Hurry | It's faster, but the floor squeaks | H |
| Softer, Louder | Stops a new noise from swelling. Small changes startle least | ↓ ↑ |
| Nudge | Puts one stray beat back in time, if the two lights are meeting | Space |
| Catch it, Keep it going | Saves the pan from falling, or the clock from running down | Space |
| Let it fade | Turns off a hum that's no longer needed, too slowly to disturb her | Space |
| Stop | Silences a thing at once, which she may not thank you for | X |

The radio covers high sounds, the fan middle ones and the furnace low ones, but each drowns the
music in its range too. "In her ear" shows what she expected and what she heard, so the game can be
played muted (M). P pauses it, and carries on from any pause. M also works during a pause and on
the morning's report.

### With the windows open

"Open the windows", on the first screen, adds three visitors to any night. They come once each, in
an order that's drawn for the night, at 12:30, 2:30 and 4:30 am, and stay for 40 minutes.

| Visitor | Its call | Range | Covered by |
|-|-|-|-|
| Owl | hoot | high | radio |
| Dog | bark | middle | fan |
| Train | clank | low | furnace |

A visitor calls on four steps of each bar, drawn afresh, four notches loud. She hears it as she does
a rhythm, but it can't be tended and is never part of the music. It's announced 40 minutes ahead,
and picking it takes you to its hum, which is "needed" until it's at four notches. The hum drowns
the music in its range, so let it fade afterward, or make the rhythms louder than it. The graphs
shade each visit, and the morning says how many of its calls startled her.

Once its visitor has gone, a hum is "no longer needed", and N leads to it when nothing has a red
flag. Of two, that's the louder, or else the one whose visitor left first. Press "Let it fade" there,
and you're free to go. It reads "fading", never gets louder or becomes "about to stop", and is off
within an hour. Softer, Louder or Stop ends the fade. A hum that's already about to stop has to be
kept going first.

## The rules, and how they're checked

| Rule | Proved | Only tested |
|-|-|-|
| She's startled by the difference between what she expected and what she heard. | While she's asleep, a sound startles her exactly when it differs and isn't wholly masked. With nothing to cover it, the startle is a sixteenth of the difference squared, or half that for a hum, rounded up. A larger change is never gentler, and losing a sound is exactly as bad as gaining it. Each step is measured against what her memory expected. In each step that she's shown asleep or wakes, her unrest gains exactly that step's startles, and while she lies awake it gains nothing. So a step that's just as she expected never adds to it. | How large a partly masked startle is, how fast unrest wears off, and that stopping the clock is worse than dropping the pan. |
| She hears the same events as the player. | Her diary records what she heard, and a step's notes are those sounds, once each and just as loud. The speaker is given only the notes of a step of her diary, and none while it's muted. Given a step, the synthesizer plays each of its notes. Beginning, resuming and listening each switch the speaker on. A move changes nothing in her by itself. | That each step is sent once and on time, that the night waits while the sound is suspended, and that the speaker passes each step on whole. That sound comes out, and that each source is audible and grows with its loudness. |
| She learns whatever repeats. | She learns every step, awake or asleep. A sound or a silence that's just as it was a bar ago closes at least two fifths of the gap to what she expects, and nothing overshoots. Only a hum can raise what she expects at a step where it was silent a bar ago. | That the gap is gone within nine repeats, and that she goes to bed knowing the clock. |
| A sound masks only others in its own pitch range. | Nothing in another range changes a startle. A steady sound hides any change in its range that's no louder. Nothing is wholly hidden except by a sound that she both expected and heard, and that's at least as loud. Masking never makes a startle worse. Each note's pitch is in its source's range. | Which sources are in each range, and that most of each one's energy really is there, at its lowest note and its highest. |
| A visitor calls only during its visit, after its whole warning, and no move changes its calls. | With the windows open, three different visitors come, at 12:30, 2:30 and 4:30 am, each with four calls in each of eight bars. She hears a visitor at just those steps, four notches loud, and neither time nor a move changes them. Each visit counts as announced from 40 minutes before it until it ends, and only then. | That the order and the steps are drawn afresh, that the page shows the warning, and all of the advice. |
| A hum at four notches covers its visitor. | At any step of any night, if she both expects and hears the hum at four notches or more, its visitor doesn't startle her, by a call or by a silence. | That following the advice gets it there in time. |
| A visitor is never part of the music. | Only a rhythm is ever in the music, has a lane or counts toward the percentage. | Drawing the lanes. |
| A fading hum never gets louder, and is off within the hour, unless you step in or the night ends. | "Let it fade" starts a fade of at most 96 steps, which is an hour, from where the hum stands. Each step that she hears takes one off. The hum is never heard louder than in the step before, is silent when they run out, and is never about to stop. Only Softer, Louder or Stop at that hum ends the fade, and each leaves it on a whole notch. | Which hums can be left to fade, how fast one goes, that her meter stays at 0% in a steady house, that the music comes back, and the dial. |
| Until "Let it fade" is pressed, a night is as it was. | Neither time nor any other move starts a fade. | That 30 nights with the windows open have the same notes, unrest, music, marks and stars as before a hum could fade. |
| N and the link lead to a hum that's no longer needed, after anything with a red flag. | The place that's picked for them has a red flag, or else it's such a hum and nothing has one. It's never a fading hum. | That such a hum is picked whenever it should be, which of two, and the key and the link themselves. |
| With the windows shut, a night is as it always was. | She hears no visitor. | That 54 nights have the same notes, unrest, music, marks and stars as before the windows could open. |
| The report gives each visit that began. | A visit is included just when its first step has sounded, and its count of calls is those that she heard. | How many of them startled her, the line's words and the shading. |
| Each awakening names one cause. | She wakes exactly when her unrest reaches the limit. Each startle is put down to its own source, as a sound if there was more than she expected and as a silence if less. The one cause that's named has a share of that unrest, and no other has more. It never changes afterward. | That the oldest startles wear off first, who wins a tie, and what the page then says. |
| Three awakenings end the night. | Each one keeps her awake for 32 steps. She gives up exactly at the third, and hears nothing after it. Otherwise she hears each step as its time comes, and the night ends after all 672. Time stops in a night that has ended. | That the report follows, and what its headline says. |
| The graph shows every near awakening. | Every step at which she's halfway to waking or more has a mark in the same spell that's at least as high, and no spell has two. So each unbroken stretch in which her unrest is 50% or more, and reaches 70%, has exactly one mark, at its peak. Each mark has the unrest that she really had at its step, and the list has them all, in order. No two marks that would overlap at a given size are put in the same row. | The cause of a near awakening, which of two equal peaks is marked, and drawing the marks, clear of each other on a screen that's 320 pixels wide or more. |
| The graph shows what her meter showed, and is at "awake" exactly when she is. | A step's height is 100% exactly when she's awake at that step. Otherwise it's her unrest as a share of the limit, rounded down. Her meter is the latest height, and hearing a new step changes no earlier one. The red bands' stretches are just the steps that she was awake. | That the meter and both graphs draw those heights and stretches. |
| Each star is earned when its label says. | There's one for reaching six. With that, there's one if she was never awake, and one for 75% music or more. The share of music is counted from each rhythm's first sound, and rounded down. | Which rhythms are in the music at each step, and showing and keeping the stars. |

The proofs cover calls that return, and don't rule out a panic. Those about the speaker also rely on
Stet's experimental model of a page, and stop where the browser's audio begins. It's also proved that
a noise that's getting louder has room to. Otherwise walking, the weather and the controls are only
tested.

A separate model, in plain_sleeper.tests, rebuilds whole nights from the played notes alone, in each
kind of weather, with the windows shut and open. The morning's graph, causes, figures and stars are
compared with it, and so is the number of calls that startled her.

The scripts in site/test record the waveform in Chromium. night_aloud.mjs plays the built page, and
each_sound.mjs plays every source alone through the real speaker. They render into memory, with
their own stand-in for a browser's rule that sound needs a click. So no test uses a loudspeaker or
another browser, and nobody has yet judged the sound by ear.

## Choices that the brief left open

- She expects a loudness from each thing at each of a bar's eight steps. She doesn't follow the
  melody, so the lullaby's changes of chord don't startle her.
- She doesn't learn a sound that comes less often than once a bar, so it goes on startling her.
- One bump on a beat raises what she expects there, and she misses it a little in the next bars.
- The pitch ranges meet at middle C, and two octaves above it. A sound's overtones and noise spill
  over those edges, but it masks and is masked only in its own range.
- Only the familiar part of a sound masks another. She takes to a hum faster than to a rhythm.
- After waking she lies listening for four bars, and can't be woken again in that time. The
  graph fills that stretch in red, up to the last step that she's awake.
- A spell of unrest starts at 50% of the way to waking, and ends below 40%. Once its peak is 70% or
  more, it ends below 50%. It's marked at its peak, as an awakening or else as a near one.
- Waking clears her unrest, and so ends a spell. A crash just as she drops off again starts a new
  one with its own mark, even though the graph's line hasn't come down in between.
- A rhythm is in the music when it's at least two notches loud, not drowned out and close to what
  she expects. Each one helps her settle. "Music" is the share of their time that the rhythms spent
  that way, counted from the first sound of each.
- A mark that would hide another is lifted above the graph, on a stem that rises from its peak.
- A visitor's familiar calls mask the rhythms in its range, as any familiar sound does. A rhythm that
  they hide is shown as "settling in", since there's no hum to lower.
- A hum is "no longer needed" for as long as it has been on ever since its visitor left. If it stops
  and is turned on again, it's an ordinary hum.
- N and the link lead to such a hum only when there's no red flag at all, even on the thing that the
  ghost is at or heading for. They pass over the hum that it's at or heading for.
- A fade lingers for a bar, while she may still be listening for the visitor, and then loses a notch
  in every two and a half bars. From four notches it takes 55 minutes. From five it begins at once,
  to be off in time. Then the hum reads "off", and never "missed".
- She hears a fade as she does any change, but it's slow enough to wear off as it comes. The one
  exception is three fades at once with no music at all, which can lift her meter to 5%.
- A fading hum's dial fills its last notch in part. A screen reader counts that as a whole notch.
- Softer and Louder take a fading hum to the next whole notch below or above where it has got to.
- A call that comes while she lies awake counts among a visit's calls, but doesn't startle her. The
  one that wakes her does. A missing call may add to her unrest, but isn't counted as a call.
- She earns her stars even if she's awake at six, since only a third awakening loses the night.
- The second half of a double click on Nudge is never a bump, if it comes within half a second.
  Each pulse puts only one of a thing's beats right, but a nudge of another thing always counts.
- Pausing or leaving the tab stops the night, so it's no silence to her. No key moves the ghost or
  tends anything during a pause. A shortcut's key that's held down counts once.
- Muting affects only you, and ends neither a pause nor a replay. Notes that have begun ring out.
- Unless it's muted, the night also stands still while the browser suspends the sound or is slow to
  start it, and pauses if that lasts a second. A replay waits likewise, and then stops. If the sound
  never starts, the pause offers to carry on muted.
- The browser keeps your best stars for each night, with the windows shut and with them open. A
  reload abandons the night in progress, and shuts the windows. "Choose a night" leaves them be.

## The code

In site/src, rules/ has the game, with no vars or views. Start with hearing.stet and sleeper.stet.
game.stet runs it, audio/ plays it, picture/ draws the house and views/ has the rest of the page.

The page uses Stet's look, icons, dialog, tooltips and shortcuts. It leaves out extra/data_table,
since the morning's list is a few sentences that are numbered to match the graph, and toasts, since
an awakening is announced beside her face and a toast would cover the game on a phone. For that
reason a visitor's notice is a strip of its own too. The three nights are buttons and not tabs,
since they choose a setting and have no panels.
