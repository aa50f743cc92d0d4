# Notes

## Open questions
- SPEC.md says that the swing never grows without a cause. The causes here are the trolley, the
  wind and the winch, since hauling in a swinging crate widens its angle, as on a real crane.
- SPEC.md doesn't ask for saved scores, so they last until the player quits, and every job is open
  from the start.
- Should a terminal that stops taking frames, as on a stalled connection, pause the game? Today the
  clock runs on unseen. Pausing would be kinder, but then a slow window could change a lift.
- Should keys that were typed while the program was frozen count? Today they do, once it runs again,
  so a p that was meant to pause it ends the pause that it came back in. Ctrl-Z isn't affected.
- Should there be a smallest window? Today a card that doesn't fit is cut off at the bottom, so at 30
  by 10 or 80 by 6 the last jobs in the list can't be seen. The alternative is to ask for more room.
- Should Esc ask before it drops a lift? Today it doesn't, and Alt with a letter counts as Esc.

## Rules that must always hold
1. If I leave the controls alone and there's no wind, the swing never grows.
2. The crate swings like a real pendulum, and more slowly on a long cable.
3. Every nudge sets the crate swinging, and a second one, well timed, quiets it.
4. A soft touchdown on the mark always counts, and nothing else does.
5. When I fail, I'm told what went wrong, and it's true.
6. Resizing the window never changes what happens.
7. Every job can be done in its time, at a human pace.

## Other rules
- The clock starts at the first move, or at Enter. It stops during a pause.
- If the program is suspended for more than two seconds, it comes back paused.
- A window that's too small, or slow to draw, doesn't pause the game. A key counts from when it
  arrives, and not from when the screen catches up.
- The crate may be drawn up to about a character's width from where it is, so that it looks wholly
  on the paint exactly when it's on the mark.
- The first touch ends a lift. Touching the quay, a stack, the hull, the cabin or the water loses
  the crate, and so does dragging the cable across a stack or swinging past 60 degrees.
- Positions and speeds are judged to the nearest centimeter, relative to the barge. A landing that's
  exactly at a limit counts.
- A nudge does nothing past the end of the rail or the cable. Presses can put the trolley at most
  about two meters behind, so it stops soon after a held key is released.
- The cue is held back if its nudge could bring the crate against something, or would take the
  trolley away from the mark.
- The air halves a swing in about 35 seconds.
- Gusts and drift are the same on every try. A gust lasts three seconds, and is announced two
  seconds ahead.
- Two stars take 550 points, and three take 750. The list of jobs keeps the best score for each.
