# Reviews

## 2027-01-07, after the limit on lean (13d0178)

### Bug
**In a very large window, holding a key freezes the picture, for longer and longer.**
- Input: run tmp/main in true color at 480 by 135, which is a full 4K screen with an 8 by 16 font.
  Press Enter twice to start First Light, and hold → for 4 s, at 30 repeats a second. That's about
  the trip to the barge.
- Right answer: the scene keeps moving at about the rate that it has with no key down, which is 17
  frames a second in that window. SPEC.md says that it "fills the terminal and moves in real time",
  and README.md says "Hold to travel". README.md does allow that a slow window shows the crate late,
  but this one is fast enough until a key is held, and its output was read as soon as it came.
- What it did: it drew 7 frames in those 4 s. The last gaps were 0.6, 1.0, 1.5 and 2.2 s, and that
  one lasted until 2 s after the key was released. The clock and the crate go on meanwhile, so the
  player can't see where to stop. Holding k for 8 s gave a gap of 3.5 s. Ctrl-C waits too, for 3.6 s
  after a hold of 5 s at 500 by 140, while q is prompt.
- The size depends on the machine. Here the worst gap was 0.04 s at 240 by 67, 0.1 s at 320 by 90,
  0.3 s at 380 by 100 (30 frames a second with no key down) and 1.0 s at 426 by 120.

I found no wrong judgment, card or score, and no panic.

### For the owner to decide
These are as NOTES.md or README.md says, but could hurt a player.
- Alt with a letter counts as Esc and then that letter. So with one crate aboard in Three High, Alt-y
  asks "Leave this job?" and answers it at once, and the crate is gone. With none aboard, Alt-b ends
  the lift and goes to the list. Some terminals send that for Option-←.
- q quits without asking, though r and Esc ask. It loses the crates aboard and every best score.

### What I tried
- Lean: 32,823 third crates, at each centimeter within 2.60 m of the second, on 63 piles. Each
  counted or not as the ticket says, and each card that blamed lean had the true side and distance.
  A card with three faults gave them all at 80 by 24, 40 by 12 and 30 by 12.
- The paint against the judge on marks that lean cuts short, at 40 to 200 columns. They agreed
  whenever the harbor had at least four of the window's rows.
- 4,000 whole jobs by a pilot that also hits wrong keys, and swings pumped until the crate is thrown.
- 20,561 cues, taken after random keys. None lost a crate or widened the swing.
- On the built program, the same timed keys earned 749 points in a plain window, one resized at each
  key and one whose output was stalled. One run with looser timing earned 757, and eight with the
  keys timed to the middle of a step all earned 749. A stall of 80 s lost nothing.
- Also on the built program: Ctrl-Z with fg and bg, SIGSTOP, a hangup, pipes, no color, long pastes,
  function keys, broken UTF-8, and thousands of random keys among random resizes.

## 2027-01-07, a second look at the same code (e1b377b)

I found no new bug. The one above is still there, with a gap of 1.9 s at 480 by 135. Faster keys
bring it to an ordinary window: at 200 by 50, ↑ sent 300 times a second for 2 s froze the picture for
1.7 s. A terminal that turns scrolling into arrows could send that. It was smooth there at 66 a second.

### For the owner to decide
Neither breaks a rule in README.md or NOTES.md, but either could cost a player a lift.
- An arrow can be taken for Esc. In First Light, a → whose first byte came 70 ms before the rest, as
  it might over a poor connection, ended the lift and showed the list of jobs. A gap of 40 ms was
  fine. Alt-→ ends the lift too, where a terminal sends it as Esc and then →.
- Ctrl-Z pauses only if the player stays away for over two seconds. After `fg` at 1.9 s, the lift
  had run on unseen and wasn't paused. With no shell to return to, Ctrl-Z hides the game for a second
  while its clock runs.

### What I tried
- 400 runs of random taps and holds, each of up to a minute, against a separate pendulum model.
  With swings up to 60 degrees, the crate stayed within about 5 cm of it. Once the motors
  had stopped, SWING never rose.
- Each of the four nudges, at every 10 cm of cable. Each started a swing, and a second one, well
  timed, left under 8% of it.
- The opening picture of all nine jobs in true color, 256 colors and 16. Three High's briefing, and
  its cards for a lost crate and for running out of time, at 40 by 12, 60 by 16 and 80 by 24.
- A worse landing and a failure after a good one. The list kept the best score.
- One CPU, windows of 0 by 0 and 1 by 1, and a dumb or unset TERM. SIGTERM, SIGINT and SIGQUIT each
  put the terminal back.
- Ctrl-Z 60 times in a row, under a wrapper script, with a resize and typing meanwhile, and followed
  by `kill`. Control keys, modified arrows, a terminal's own replies, and CR LF for Enter.
- A held key on a line of 16 or 64 kB a second, where the worst gap was 0.8 s. Starting and leaving
  1,500 jobs, over which memory leveled off below 5 MB.
