# Dockside Crane

A real-time game for the terminal. Nudge the trolley out over the water, calm the swinging crate,
and set it down on the barge before time runs out. There are six jobs, and the later ones add stacks
to clear, gusts and a drifting barge.

    stet build
    tmp/main

It looks best at 80 by 24 or larger, in true color. It also plays with few colors or none.

## How to play
| Key | What it does |
|-|-|
| ← → or h l | Nudge the trolley a meter. Hold to travel. |
| z x | Inch it a quarter of a meter. |
| ↑ ↓ or k j | Raise or lower the crate. Tapping is gentle, and holding is fast. |
| Enter | Take a job, or go on to the next. |
| p or Space, r, Esc, q | Pause, retry, list the jobs, quit. |

Every nudge sets the crate swinging. To calm it, nudge toward the crate as it reaches the end of a
swing. In the first two jobs, a green cue shows the moment, if there's room for the nudge.

A landing counts if the whole crate is on the painted mark, and it meets the deck at no more than
1.00 m/s downward and 0.50 m/s sideways. The AIM, DROP and SIDE gauges show ✓ while that would be
so. A landing earns 100 points, and up to 300 each for aim, touch and time left.

## What's proved
- While both motors are at rest and no gust is blowing, the swing's energy never grows, not even by
  rounding. Turning the swing into a place on the screen is only tested.
- A touchdown that's measured as soft and on the mark always counts, even on the bell, and nothing
  else does. Any other touchdown on the open deck is a bad landing, and is blamed on exactly the
  limits that it broke.
- The measurements are of where the crate is and how far it just moved, relative to the barge, to
  the nearest centimeter. It's down exactly when its base has reached the deck's level. Working out
  where the crate and the barge are, and the number on the HEIGHT gauge, are only tested.
- A lost crate is blamed only on something that it's touching, a snagged cable or a swing past 60
  degrees, and no lift goes on after any of those. The sizes and places of the quay, the barge and
  the stacks, the test for a snag, and wording the message are only tested.
- AIM, DROP and SIDE each have a ✓ exactly when their own limit is met, so all three do exactly when
  a touchdown would count. Their numbers, and putting them on the screen, are only tested.
- No lift goes on past its time, the clock is never blamed early, and a lift's outcome is final.
- A running lift takes one step for each 10 ms that has passed, however long a frame was, unless a
  gap of over two seconds pauses it where it was. Passing time presses no key, moves no lift that's
  paused, and ends none that has no outcome. Reading the clock and timing the keys are only tested.
- A landing scores from 100 to 1,000, and a failure scores nothing.

These are about calls that return. Overflow and indexes are checked at run time.

## What's only tested
- The swing has the textbook period, and is slower on a long cable. The crate stays within 3 cm of a
  plain model of a weight on a cable, through six seconds of keys and wind.
- A nudge starts a swing, and a second one half a swing later quiets it. Each of the four cues is
  on the side to nudge toward, and the key that it names calms the swing. Taking a cue never ends
  a lift that would have gone on.
- The motors come to rest within three seconds of the last key.
- A second referee, with the harbor's sizes written out, agrees with each step of whole lifts.
- Each failure's card names its own cause, and a bad landing's has the judge's numbers.
- In true color, at 40 to 200 columns, the crate is shown wholly on the paint exactly when it's on
  the mark, at any height down to the deck, and the paint is then green. The quay, the barge and the
  stacks are drawn where they're hit.
- With few colors or none, a ▾ stands over each end of the paint, unless a low crate hides it.
  Without color, it can take the AIM gauge to tell a crate just on the mark from one just off it.
- The wind blows only as the warning shows, and two seconds after that first appears.
- Resizing the window, the frame rate and a terminal that's slow to take each frame don't change how
  a lift ends, in simulated time. On the built program, a held key loses none of its travel in a
  window of 1,000 by 300. A slow window still shows the player the crate late.
- A scripted pilot, with four keys a second and a quarter of a second's delay, finishes every job
  with ten seconds to spare. It uses the cue's advice on all six.

## The code
| In src/ | What it has |
|-|-|
| swing, motor, crane, wind | The physics |
| harbor, jobs, lift, landing, score, coach | The rules |
| app, keyboard, view, main | The game's stages, its keys and the terminal |
| picture, scene, backdrop, effects, panel, cards, report | What's drawn and said |
