# Almost Asleep

Ida is dropping off in a creaking house, and you're the small ghost who looks after it. She gets
used to whatever repeats, and jolts at any change, even a sudden silence. Keep her asleep until six,
which takes about three minutes. Every noise is tuned to one lullaby, so a good night turns into
music. In the morning there's a graph of each near awakening, and you can listen to it all again.

The page synthesizes all of its sound. It's written in Stet, whose pages are experimental.

    stet run --watch    # serves the page, and needs Node 22.15 or later
    stet test           # some of the tests need Chromium
    stet prove

## How to play

Pick anything in the house to tiptoe over to it. Whatever needs you has a red flag.

| Move | What it's for | Key |
|-|-|-|
| Go to the next trouble, or the next thing | Walking takes time | N, ← → |
| Hurry | It's faster, but the floor squeaks | H |
| Softer, Louder | Stops a new noise from swelling. Small changes startle least | ↓ ↑ |
| Nudge | Puts one stray beat back in time, if the two lights are meeting | Space |
| Catch it, Keep it going | Saves the pan from falling, or the clock from running down | Space |
| Stop | Silences a thing at once, which she may not thank you for | X |

The radio covers high sounds, the fan middle ones and the furnace low ones, but each drowns the
music in its range too. "In her ear" shows what she expected and what she heard, so the game can be
played muted (M). P pauses it.

## The rules, and how they're checked

| Rule | Proved | Only tested |
|-|-|-|
| She's startled by the difference between what she expected and what she heard. | While she's asleep, a sound startles her exactly when it differs and isn't wholly masked. Losing a sound is exactly as bad as gaining it. A step that's just as she expected never adds to her unrest. | How large a startle is, and that stopping the clock is worse than dropping the pan. |
| She hears the same events as the player. | Her diary records what she heard, and a step's notes are those sounds, once each and just as loud. A move changes nothing in her by itself. | That the page sends those notes to the speaker. A separate model rebuilds whole nights' graphs and causes from the played notes alone. |
| She learns whatever repeats. | Each repeat of a sound or a silence brings her expectation closer to it. | That it's exact within nine repeats, and that one crash isn't learned. |
| A sound masks only others in its own pitch range. | Nothing in another range changes a startle. A steady sound hides any change in its range that's no louder. Masking never makes a startle worse, and sounds that come when she expects silence can't hide each other. | That each note's pitch is in its source's range. |
| Each awakening names one cause. | She wakes exactly when her unrest reaches the limit. The one cause that's named has a share of that unrest, and no other has more. | That each startle is put down to the right cause, and what the page then says. |
| Three awakenings end the night. | She gives up exactly at the third, there's never a fourth, and time stops in a night that has ended. | That the report follows. |
| The graph shows every near awakening. | Whenever she's between halfway and waking, a near awakening at least that high is on record. It's kept unless that same spell goes on to wake her. | Gathering them into a list, and drawing them. |
| The graph shows what her meter showed, and is at "awake" exactly when she is. | A step's height is 100% exactly when she's awake at that step. Hearing a new step changes no earlier one. | The height while she's asleep, that the meter and both graphs draw those heights, and the red bands. |

The proofs cover calls that return, and don't rule out a panic. Walking, the weather, the stars and
the controls are only tested. No test checks the waveform that the synthesizer makes. Its levels and
spectrum were measured by hand in Chromium, and nobody has yet judged it by ear.

## Choices that the brief left open

- She expects a loudness from each thing at each of a bar's eight steps. She doesn't follow the
  melody, so the lullaby's changes of chord don't startle her.
- Only the familiar part of a sound masks another. She takes to a hum faster than to a rhythm.
- After waking she lies listening for four bars, and can't be woken again in that time. The
  graph fills that stretch in red, up to the last step that she's awake.
- A near awakening starts at 50% of the way to waking, ends below 40% and is marked at its peak.
- A rhythm is in the music when it's at least two notches loud, not drowned out and close to what
  she expects. Each one helps her settle. "Music" is the share of their time that the rhythms spent
  that way, counted from the first sound of each.
- Pausing or leaving the tab stops the night, so it's no silence to her. Muting affects only you.
- The browser keeps your best stars for each night. A reload abandons the night in progress.

## The code

In site/src, rules/ has the game, with no vars or views. Start with hearing.stet and sleeper.stet.
game.stet runs it, audio/ plays it, picture/ draws the house and views/ has the rest of the page.

The page uses Stet's look, icons, dialog, tooltips and shortcuts. It leaves out extra/data_table,
since the morning's list is a few sentences that are numbered to match the graph, and toasts, since
an awakening is announced beside her face and a toast would cover the game on a phone. The three
nights are buttons and not tabs, since they choose a setting and have no panels.
