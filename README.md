# Dockside Crane

A real-time game for the terminal. Nudge the trolley out over the water, calm the swinging crate,
and set it down on the barge before time runs out. There are six jobs, and the later ones add stacks
to clear, gusts and a drifting barge.

    stet build
    tmp/main

It looks best at 80 by 24 or larger, in true color. It also plays with few colors or none.

## How to play
| Key | What it does |
|-|-|
| ← → or h l | Nudge the trolley a meter. Hold to travel. |
| z x | Inch it a quarter of a meter. |
| ↑ ↓ or k j | Raise or lower the crate. Tapping is gentle, and holding is fast. |
| Enter | Take a job, or go on to the next. |
| p or Space, r, Esc, q | Pause, retry, list the jobs, quit. |

Every nudge sets the crate swinging. To calm it, nudge toward the crate as it reaches the end of a
swing. In the first two jobs, a green cue shows the moment.

A landing counts if the whole crate is on the painted mark, and it meets the deck at no more than
1.00 m/s downward and 0.50 m/s sideways. The AIM, DROP and SIDE gauges show ✓ while that would be
so. A landing earns 100 points, and up to 300 each for aim, touch and time left.

## What's proved
- While both motors are at rest and no gust is blowing, the swing's energy never grows, not even by
  rounding. Turning the swing into a place on the screen is only tested.
- A touchdown that's measured as soft and on the mark always counts, even on the bell, and nothing
  else does. A bad landing is blamed on exactly the limits that it broke. Taking the measurements,
  finding collisions and wording the message are only tested.
- No lift goes on past its time, the clock is never blamed early, and a lift's outcome is final.
- A landing scores from 100 to 1,000, and a failure scores nothing.

These are about calls that return. Overflow and indexes are checked at run time.

## What's only tested
- The swing has the textbook period, is slower on a long cable, and follows a plain model of a
  pendulum while it's pushed and reeled.
- A nudge starts a swing, a second one half a swing later quiets it, and following the cue helps.
- The motors come to rest within three seconds of the last key.
- Neither resizing the window nor the frame rate changes how a lift ends.
- A scripted pilot, with four keys a second and a quarter of a second's delay, finishes every job
  with ten seconds to spare. It uses the cue's advice on all six.

## The code
| In src/ | What it has |
|-|-|
| swing, motor, crane, wind | The physics |
| harbor, jobs, lift, landing, score, coach | The rules |
| app, keyboard, view, main | The game's stages, its keys and the terminal |
| picture, scene, backdrop, effects, panel, cards, report | What's drawn and said |
