# Notes

## Open questions
None.

## Rules that must always hold
1. If I leave the controls alone and there's no wind, the swing never grows.
2. The crate swings like a real pendulum, and more slowly on a long cable.
3. Every nudge sets the crate swinging, and a second one, well timed, quiets it.
4. A soft touchdown on the current mark always counts, on the deck or on a crate, and nothing else
   does.
5. When I fail, I'm told what went wrong, and it's true.
6. Resizing the window never changes what happens.
7. Every job can be finished in its time at a human pace, wherever on their marks the earlier crates
   landed.
8. A crate aboard never shifts on the barge, vanishes or overlaps another, until I leave or restart
   the job.
9. Wherever on their marks the earlier crates landed, all of each later mark stays free.
10. No crate aboard ever stands more than 0.60 m from the center of its pile's bottom crate.
11. A card blames lean only when the crate was past the limit, and gives the true side and distance.
12. However fast I press keys, the picture keeps up with the game, and no key is lost.
13. While a job can still be finished, I lose a crate aboard only by answering y to a question, or by
    Ctrl-C.
14. No time passes in a lift while Ctrl-Z has it off the screen.

## Other rules
- The causes of a swing are the trolley, the wind and the winch, since hauling in widens its angle.
- Scores last until the player quits, and every job is open from the start.
- The clock, the barge and the wind start at each crate's first move, or at Enter. They stop during
  a pause or a question, and when a crate lands or fails.
- In a job of one crate, Enter after a failure starts afresh, and crates aren't counted on screen.
  In a job of several, it hangs a replacement on the same clock, even if none is aboard yet.
- If a crate fails on the bell, the card gives its cause, and Enter starts afresh.
- r, Esc and q ask only while a job with a crate aboard can still be finished. While one is asking,
  any of them changes the question to its own. Moves and p do nothing.
- Alt-[ and Alt-Shift-O are the first two bytes of an arrow, so a key within 0.15 s after either may
  be taken for the rest of it. Pasted text isn't keys, where the terminal marks it as a paste.
- Ctrl-Z pauses a running lift as of that key, even with no shell to return to, and any other screen
  comes back as it was. A key that the game gets after Ctrl-Z counts from when it's back.
- If the program is suspended in any other way for more than two seconds, it comes back paused. Keys
  that were typed while it was frozen count once it runs again.
- A window that's too small, slow to draw or stalled doesn't pause the game. A key counts from when
  it arrives, and not from when the screen catches up.
- There's no smallest window, and a card that doesn't fit is cut off at the bottom. The list of jobs
  scrolls, so that at 40 by 12 or larger the chosen job and the total are always in view.
- The crate may be drawn up to about a character's width from where it is, so that it looks wholly
  on the paint exactly when it's on the mark.
- The first touch ends a lift. Touching the quay, a stack, the hull, the cabin or the water loses
  the crate, and so does dragging the cable across a stack or swinging past 60 degrees.
- A crate aboard is as solid as a stack. Only the top of the one that has the mark can be landed on.
  The hanging crate has met that top if it was above it 10 ms earlier, and otherwise the side.
- Positions and speeds are judged to the nearest centimeter, relative to the barge. A landing that's
  exactly at a limit counts, and the crate stays at the centimeter where it was judged. Two crates
  whose centers are 2.00 m apart don't touch.
- A crate's lean is how far its center is from that of its pile's bottom crate, where that one
  landed. It's blamed, after any other faults, only on a crate that comes down on top of a pile of two.
- Where lean cuts a mark short, its center is still that of the crate below. AIM's number, the aim
  bonus and "Off the mark" go by that center and the full 0.50 m.
- A nudge does nothing past the end of the rail or the cable. Presses can put the trolley at most
  about two meters behind, so it stops soon after a held key is released.
- The cue is held back if its nudge could bring the crate against something, or would take the
  trolley away from the mark.
- The air halves a swing in about 35 seconds.
- Gusts and drift are the same on every try. A gust lasts three seconds, and is announced two
  seconds ahead.
- Two stars take 550 points, and three take 750. The list of jobs keeps the best score for each.
