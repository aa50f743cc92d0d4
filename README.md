# Dockside Crane

Dockside Crane is a real-time game for the terminal, in which you learn to calm a pendulum. You nudge
a trolley out over the water, quiet the crate that swings below it, and set that down on a barge
before time runs out. There are nine jobs. The later ones add stacks to clear, gusts and a drifting
barge, and the last three have several crates to load.

To build the game and start it, run these in this folder:

    stet build
    tmp/main

It looks best at 80 by 24 or larger, in true color. It also plays with few colors or none.

## How to play
### Your first landing
Keep a steady beat of one key every 0.48 s, which is 125 a minute, or just over two a second.

1. Press Enter to take First Light.
2. Press → 11 times. Nudges that are spread over a whole swing cancel each other, so you can ignore
   the green cue for now.
3. Without missing a beat, press ↓ 14 times.

The crate touches down, and this card appears:

    Safely aboard!
    Down at 0.74 m/s, 0.11 m from the mark's center.
    ★★★ 750 points  aim +272, touch +126, time +252
    Press Enter for Over the Top, or r to do better.

Those numbers are for an exact beat, and even a few milliseconds change them a little. Any steady
beat from 0.45 to 0.51 s lands the crate.

### Calming a swing
Every nudge sets the crate swinging. To calm it, nudge toward the crate as it reaches the end of a
swing. In the first two jobs, a green cue shows the moment, if there's room for the nudge.

### The keys
| Key | What it does |
|-|-|
| ← → or h l | Nudge the trolley a meter. Hold to travel. |
| z x | Inch it a quarter of a meter. |
| ↑ ↓ or k j | Raise or lower the crate. Tapping is gentle, and holding is fast. |
| Enter | Take a job, or go on to the next crate or job. |
| p or Space, r, Esc, q | Pause, retry, list the jobs, quit. |
| y, n | Answer when r, Esc or q asks before giving up the crates aboard. Enter is also no. |
| Ctrl-C | Quit without being asked. |
| Ctrl-Z | Pause, and go to the shell until `fg`. |

r, Esc and q ask first only while a job with a crate aboard can still be finished.

### Landing and scoring
A landing counts if the whole crate is on the painted mark, and it comes down at no more than
1.00 m/s downward and 0.50 m/s sideways. The AIM, DROP and SIDE gauges show ✓ while that would be
so. A finished job earns 100 points, and up to 300 each for aim, touch and time left.

### Jobs of several crates
Each crate has its own mark, on the deck or on top of the crate before. A landed crate stays where
it is, and is solid. The paint on a crate overhangs it by 0.50 m on each side, to show how far off
the next may be. The job has one clock, which stops between crates. A failed crate is replaced, even
if it was the first, at the cost of the time that it took. Aim and touch are averaged over the
crates aboard.

A pile may lean at most 0.60 m, from the center of its bottom crate to that of its top one. So in
Three High, the third crate's paint is cut short on the side that the pile already leans to, if the
full 0.50 m would pass that limit. AIM shows ✗ past the paint, and a landing there is a bad one.

### Esc, Alt and Ctrl-Z
A key with Alt held does nothing. A terminal begins an arrow, and a key with Alt, with the same byte
as Esc, so the game goes by one rule: the bytes of one key may come up to 0.15 s apart. Esc takes
that long to act, and a different key within that time counts as Alt with that key. Esc pressed
twice or held is still Esc, and Ctrl-C and Ctrl-Z always work. On a connection so poor that an
arrow's bytes come further apart than that, the arrow can count as Esc.

Ctrl-Z pauses a running lift even with no shell to go to. A key that the game gets after Ctrl-Z
counts from when the game is back.

## What's proved, and what's only tested
`stet prove` checks the proofs, and `stet test --scripts` runs the tests. The proofs are about calls
that return. Overflow and indexes are checked at run time.

### The swing
It's proved that the swing's energy never grows, not even by rounding, while both motors are at rest
and no gust is blowing.

These are only tested:
- The swing has the textbook period, and is slower on a long cable. The crate stays within 3 cm of a
  plain model of a weight on a cable, through six seconds of keys and wind.
- A nudge starts a swing, and a second one half a swing later quiets it. Each of the four cues is
  on the side to nudge toward, and the key that it names calms the swing. Taking a cue never ends
  a lift that would have gone on.
- The motors come to rest within three seconds of the last key.
- The wind blows only as the warning shows, and two seconds after that first appears.

### Landings and accidents
These are proved:
- A touchdown that's measured as soft and on the current mark always counts, even as time runs out,
  and nothing else does. Any other touchdown on the open deck, or on top of the marked crate, is a
  bad landing, and is blamed on exactly the limits that it broke.
- The crate's place and speed are measured relative to the barge, to the nearest centimeter. Its
  height is rounded up, so it's down on the deck exactly when its base has reached that level.
- A lost crate is blamed only on something that it's touching, a snagged cable or a swing past 60
  degrees, and no lift goes on after any of those.

Working out where the crate, the quay, the barge and the stacks are, how big they are, and whether
the cable is snagged is only tested. A second referee, with the harbor's sizes written out, agrees
with each step of whole lifts.

### The crates aboard
These are proved:
- Each crate aboard landed softly on its own mark, and no two overlap, to the centimeter. A mark on
  a crate is centered where that crate landed, and allows 0.50 m, except where the pile would lean
  too far. This relies on a job's marks being far enough apart, which is checked whenever a harbor
  is made.
- No crate aboard stands more than 0.60 m from where its pile's bottom crate landed, to the
  centimeter. Lean is blamed exactly when a crate comes down past that limit on top of its own pile,
  and that pile already has two or more.
- Passing time never moves or removes a crate aboard, or quits. While a job has a crate aboard, more
  to load and time left, the only command that can lose that crate, give time back or quit is a yes
  to a question. q asks exactly then, and otherwise quits. Ctrl-C and signals aren't commands, and
  end the program regardless.

It's only tested that n or Enter returns from a question to just where the game was.

### The clock
These are proved:
- No lift goes on past its time, the clock is never blamed early, and a lift's outcome is final.
- A running lift takes one step for each 10 ms that has passed, whatever the frame rate. If the game
  is suspended for over two seconds, the lift is paused where it was. Passing time never works the
  controls, moves a paused lift, or ends a lift that has no outcome.
- Ctrl-Z pauses a running lift just where it is, and changes nothing else.

Reading the real clock is only tested, and so are these:
- The clock waits between crates.
- The keys that follow Ctrl-Z are held back until the game is on the screen again. So no time passes
  in a lift while it's off the screen, whatever is typed meanwhile, with or without a shell.
- Resizing the window, the frame rate and a terminal that's slow to take each frame don't change how
  a lift ends, in simulated time. A slow window still shows the player the crate late.

### Jobs and scores
It's proved that a finished job scores from 100 to 1,000, and that an unfinished one scores nothing.

Working out the bonuses and their averages, and keeping the best scores, are only tested. So are
these:
- A scripted pilot, with four keys a second and a quarter of a second's delay, finishes every job
  with ten seconds to spare. It uses the cue's advice on all nine. It also finishes with the earlier
  crates on the very ends of their marks, and at generated places between, though in Last Boat it
  may need a replacement. In Three High, it lands the top crate first time on every pile of two.
- Nothing is in the way of any part of a mark, with the earlier crates on the ends of theirs.
- The first landing above ends as it says.

### The keyboard
Reading the keys is only tested, including when each one came and which one means yes:
- Keys are heard once and in order, with up to 0.15 s between their bytes. Ctrl-C and Ctrl-Z are
  heard after any unfinished key. At every stage of the game, a key with Alt is the same as no key.
- No input makes the game paint more often than it does with no key down.
- On the built program, a held key loses none of its travel in a window of 1,000 by 300. It leaves
  at least half of the frames at 480 by 135, as do 300 keys a second at 200 by 50, and Ctrl-C acts
  within a second at 500 by 140.

### The screen
It's proved that AIM, DROP and SIDE each have a ✓ exactly when their own limit is met, so all three
do exactly when a touchdown would count. AIM's limit includes the one on lean.

Showing anything on the screen is only tested. That covers the scene, the gauges' numbers, the
questions, and each card's words and numbers:
- Each failure's card names its own cause, and a bad landing's has the judge's numbers. One that
  blames lean gives the crate's true side and distance, at each centimeter across generated piles.
- In true color, at 40 to 200 columns, the crate is shown wholly on the paint exactly when it's on
  the mark, at any height down to the deck or the pile, and the paint is then green. The quay, the
  barge, the stacks and the crates aboard are drawn where they're hit. A crate aboard is drawn at the
  place along the barge where it was seen to land.
- With few colors or none, a ▾ stands over each end of the paint, unless a low crate hides it.
  Without color, it can take the AIM gauge to tell a crate just on the mark from one just off it.
- The list of jobs keeps the chosen job and the total in view, at 40 by 12 and other sizes.

## The code
| In src/ | What it has |
|-|-|
| swing, motor, crane, wind | The physics |
| harbor, cargo, jobs | Where things are, and each job's plan |
| lift, landing, accidents, score, coach | The rules |
| app | The game's stages |
| keyboard | The path of a key, from the terminal to the game |
| keys, interrupts | Decoding a key's bytes, and passing Ctrl-C and Ctrl-Z to the terminal library |
| main, view | Taking over the terminal, and laying out the screen |
| placement | Where the mark and the crates are drawn, so that they agree with the judge |
| picture, scene, backdrop, effects, panel, cards, report | What's drawn and said |

The tests are grouped by subject. Most are in the .tests file of the module that has the rule, and
the scripts in test/ run the built program. These files have no module:

| In src/ | What it has |
|-|-|
| lean.tests, quitting.tests, job_list.tests | The tests of subjects that span several modules |
| referee.tests | The second referee |
| fixtures.tests | Each job by name, and helpers that pile, hang and lower crates |
| player.tests, fake_screen.tests | A player who types keys and sees the screen |
| readback.tests | Helpers that read a card's words and a frame's cells |
