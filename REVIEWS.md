# Reviews

## 2027-01-07, after the limit on lean (13d0178)

### Bug
**In a very large window, holding a key freezes the picture, for longer and longer.**
- Input: run tmp/main in true color at 480 by 135, which is a full 4K screen with an 8 by 16 font.
  Press Enter twice to start First Light, and hold → for 4 s, at 30 repeats a second. That's about
  the trip to the barge.
- Right answer: the scene keeps moving at about the rate that it has with no key down, which is 17
  frames a second in that window. SPEC.md says that it "fills the terminal and moves in real time",
  and README.md says "Hold to travel". README.md does allow that a slow window shows the crate late,
  but this one is fast enough until a key is held, and its output was read as soon as it came.
- What it did: it drew 7 frames in those 4 s. The last gaps were 0.6, 1.0, 1.5 and 2.2 s, and that
  one lasted until 2 s after the key was released. The clock and the crate go on meanwhile, so the
  player can't see where to stop. Holding k for 8 s gave a gap of 3.5 s. Ctrl-C waits too, for 3.6 s
  after a hold of 5 s at 500 by 140, while q is prompt.
- The size depends on the machine. Here the worst gap was 0.04 s at 240 by 67, 0.1 s at 320 by 90,
  0.3 s at 380 by 100 (30 frames a second with no key down) and 1.0 s at 426 by 120.

I found no wrong judgment, card or score, and no panic.

### For the owner to decide
These are as NOTES.md or README.md says, but could hurt a player.
- Alt with a letter counts as Esc and then that letter. So with one crate aboard in Three High, Alt-y
  asks "Leave this job?" and answers it at once, and the crate is gone. With none aboard, Alt-b ends
  the lift and goes to the list. Some terminals send that for Option-←.
- q quits without asking, though r and Esc ask. It loses the crates aboard and every best score.

### What I tried
- Lean: 32,823 third crates, at each centimeter within 2.60 m of the second, on 63 piles. Each
  counted or not as the ticket says, and each card that blamed lean had the true side and distance.
  A card with three faults gave them all at 80 by 24, 40 by 12 and 30 by 12.
- The paint against the judge on marks that lean cuts short, at 40 to 200 columns. They agreed
  whenever the harbor had at least four of the window's rows.
- 4,000 whole jobs by a pilot that also hits wrong keys, and swings pumped until the crate is thrown.
- 20,561 cues, taken after random keys. None lost a crate or widened the swing.
- On the built program, the same timed keys earned 749 points in a plain window, one resized at each
  key and one whose output was stalled. One run with looser timing earned 757, and eight with the
  keys timed to the middle of a step all earned 749. A stall of 80 s lost nothing.
- Also on the built program: Ctrl-Z with fg and bg, SIGSTOP, a hangup, pipes, no color, long pastes,
  function keys, broken UTF-8, and thousands of random keys among random resizes.
