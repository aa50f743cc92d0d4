# Notes

## Open questions
- SPEC.md says that the swing never grows without a cause. The causes here are the trolley, the
  wind and the winch, since hauling in a swinging crate widens its angle, as on a real crane.
- SPEC.md doesn't ask for saved scores, so they last until the player quits, and every job is open
  from the start.

## Rules that must always hold
1. If I leave the controls alone and there's no wind, the swing never grows.
2. The crate swings like a real pendulum, and more slowly on a long cable.
3. Every nudge sets the crate swinging, and a second one, well timed, quiets it.
4. A soft touchdown on the mark always counts, and nothing else does.
5. When I fail, I'm told what went wrong, and it's true.
6. Resizing the window never changes what happens.
7. Every job can be done in its time, at a human pace.
