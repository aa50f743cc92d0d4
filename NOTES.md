# Notes

## Open questions
None.

## Rules that must always hold
1. The crate swings like a real pendulum: more slowly on a long cable, and never wider if I leave
   the controls alone and there's no wind.
2. Every nudge sets the crate swinging, and a second one, well timed, quiets it.
3. A soft touchdown on the current mark always counts, on the deck or on a crate, and nothing else
   does.
4. When I fail, I'm told what went wrong, and it's true. So a card blames lean only when the crate
   was past the limit, and gives the true side and distance.
5. Resizing the window never changes what happens.
6. Wherever on their marks the earlier crates landed, all of each later mark stays free, and the job
   can be finished in its time at a human pace.
7. A crate aboard never shifts on the barge or overlaps another, and it stays until I give up the
   job. While that can still be finished, I give it up only by a y to a question, or by Ctrl-C.
8. No crate aboard ever stands more than 0.60 m from the center of its pile's bottom crate.
9. However fast I press keys, the picture keeps up with the game, and no key is lost.
10. No time passes in a lift while Ctrl-Z has it off the screen.

## Other rules
### The crane and the wind
- The causes of a swing are the trolley, the wind and the winch, since hauling in widens its angle.
- The air halves a swing in about 35 seconds.
- A nudge does nothing past the end of the rail or the cable. Presses can put the trolley at most
  about 2 m behind, and the winch 1.20 m, so each stops soon after a held key is released.
- Gusts and drift are the same on every try, and a gust lasts three seconds.
- The cue is held back if its nudge would take the trolley away from the mark.

### The judge
- The first touch ends a lift. Touching the quay, a stack, the hull, the cabin or the water loses
  the crate, and so does dragging the cable across a stack or a crate aboard.
- Of the crates aboard, only the top of the one that has the mark can be landed on. The hanging
  crate has met that top if it was above it 10 ms earlier, and otherwise the side.
- A crate stays at the centimeter where it was judged. Two whose centers are 2.00 m apart don't
  touch.
- A card gives lean after any other faults.
- Where lean cuts a mark short, AIM's number, the aim bonus and "Off the mark" still go by the
  center of the crate below, and the full 0.50 m.

### Jobs and scores
- Every job is open from the start. The list keeps each one's best score until the player quits, and
  its Total is their sum.
- Two stars take 550 points, and three take 750.
- The clock, the barge and the wind start at each crate's first move, or at Enter. They stop during
  a pause or a question, and when a crate lands or fails.
- In a job of one crate, Enter after a failure starts afresh, and crates aren't counted on screen.
- If a crate fails on the bell, the card gives its cause, and Enter starts afresh.

### The keys and the window
- During a question, r, Esc or q changes it to its own, and moves and p do nothing.
- Alt-[ and Alt-Shift-O are the first two bytes of an arrow, so a key within 0.15 s after either may
  be taken for the rest of it.
- Pasted text isn't keys, where the terminal marks it as a paste.
- A key counts from when it arrives, and not from when the screen catches up. One that was typed
  while the program was frozen counts once it runs again.
- A window that's too small, slow to draw or stalled doesn't pause the game.
- There's no smallest window, and a card that doesn't fit is cut off at the bottom. The list of jobs
  scrolls, so that at 40 by 12 or larger the chosen job and the total are always in view.
- The crate may be drawn up to about a character's width from where it is, so that it looks wholly
  on the paint exactly when it's on the mark.
