// The jobs, in the order that they're offered.
import ./backdrop { Sky }
import ./cargo { Slot }
import ./harbor { Harbor, Stack }
import ./wind { Gust }

pub type Seconds = Int where 1 <= it <= 999

// Each crate starts at rest, on `cable` meters of cable, below a trolley at `trolley_x`.
pub data Job {
  name: Text,
  brief: Text,
  seconds: Seconds,
  trolley_x: F64,
  cable: F64,
  harbor: Harbor,
  gusts: List<Gust> = [],
  sky: Sky,
  is_coached: Bool = false,
}

pub fn Job.crate_count(self) -> Size { @harbor.slots.size }

pub fn Job.has_several_crates(self) -> Bool { @crate_count() > 1 }

pub const jobs: List<Job> = [
  Job {
    name: "First Light",
    brief: "Every nudge starts a swing. To calm it, nudge toward the crate as it swings out. A green cue says when.",
    seconds: 75,
    trolley_x: 9.0,
    cable: 7.0,
    harbor: Harbor { berth: 20.0, leeway: 120 },
    sky: :dawn,
    is_coached: true,
  },
  Job {
    name: "Over the Top",
    brief: "Haul the crate up over the stack. A short cable swings faster, so your timing changes.",
    seconds: 70,
    trolley_x: 4.5,
    cable: 9.5,
    harbor: Harbor {
      berth: 21.0,
      leeway: 100,
      stacks: [Stack { x: 8.0, containers: 2 }, Stack { x: 10.5, containers: 3 }],
    },
    sky: :noon,
    is_coached: true,
  },
  Job {
    name: "Tight Stow",
    brief: "The mark is between two stacks, and there are no more cues. Calm the swing up high.",
    seconds: 65,
    trolley_x: 5.5,
    cable: 8.0,
    harbor: Harbor {
      berth: 21.5,
      leeway: 70,
      stacks: [
        Stack { x: 10.0, containers: 1 },
        Stack { x: -3.2, containers: 2, is_on_barge: true },
        Stack { x: 3.2, containers: 2, is_on_barge: true },
      ],
    },
    sky: :sunset,
  },
  Job {
    name: "Squall",
    brief: "Gusts set the crate swinging. Heed the warning at the top, and land in a lull.",
    seconds: 65,
    trolley_x: 4.5,
    cable: 6.0,
    harbor: Harbor { berth: 22.0, leeway: 90, stacks: [Stack { x: 9.5, containers: 2 }] },
    gusts: [
      Gust { start: 4.0, strength: 0.7 },
      Gust { start: 15.0, strength: -0.6 },
      Gust { start: 27.0, strength: 0.6 },
      Gust { start: 41.0, strength: 0.5 },
      Gust { start: 54.0, strength: -0.6 },
    ],
    sky: :overcast,
  },
  Job {
    name: "Loose Moorings",
    brief: "The barge drifts to and fro. Follow it, or wait for it where it turns.",
    seconds: 65,
    trolley_x: 5.0,
    cable: 8.5,
    harbor: Harbor {
      berth: 21.5,
      leeway: 80,
      stacks: [Stack { x: 10.0, containers: 2 }],
      drift: 2.0,
      swell: 0.1,
    },
    sky: :dawn,
  },
  Job {
    name: "Night Shift",
    brief: "Stacks, gusts and a barge that won't keep still, all in the dark.",
    seconds: 80,
    trolley_x: 4.5,
    cable: 9.5,
    harbor: Harbor {
      berth: 22.0,
      leeway: 70,
      stacks: [
        Stack { x: 8.0, containers: 1 },
        Stack { x: 10.5, containers: 3 },
        Stack { x: -3.3, containers: 1, is_on_barge: true },
      ],
      drift: 1.3,
      swell: 0.15,
    },
    gusts: [
      Gust { start: 7.0, strength: -0.6 },
      Gust { start: 20.0, strength: 0.5 },
      Gust { start: 36.0, strength: -0.5 },
      Gust { start: 53.0, strength: 0.5 },
      Gust { start: 69.0, strength: -0.5 },
    ],
    sky: :night,
  },
  Job {
    name: "Full Deck",
    brief: "Three crates side by side, on one clock. Each stays where you set it down, so keep the next clear of it.",
    seconds: 140,
    trolley_x: 6.0,
    cable: 9.0,
    harbor: Harbor {
      berth: 21.0,
      leeway: 45,
      slots: [Slot { x: -300 }, Slot { x: 300 }, Slot { x: 0 }],
      stacks: [Stack { x: 10.5, containers: 1 }],
    },
    sky: :noon,
  },
  Job {
    name: "Three High",
    brief: "Three crates, each on top of the one before. The next mark is wherever the last crate landed. The top crate may lean at most 0.60 m from the bottom one, so its mark can be cut short.",
    seconds: 130,
    trolley_x: 8.0,
    cable: 9.0,
    harbor: Harbor {
      berth: 21.0,
      leeway: 60,
      slots: [Slot { tier: 0 }, Slot { tier: 1 }, Slot { tier: 2 }],
    },
    sky: :sunset,
  },
  Job {
    name: "Last Boat",
    brief: "Two piles of two, in gusts, on a drifting barge. Wait for each mark where the barge turns.",
    seconds: 240,
    trolley_x: 8.0,
    cable: 7.5,
    harbor: Harbor {
      berth: 21.5,
      leeway: 60,
      slots: [
        Slot { x: 180 },
        Slot { x: 180, tier: 1 },
        Slot { x: -270 },
        Slot { x: -270, tier: 1 },
      ],
      drift: 0.9,
    },
    gusts: [
      Gust { start: 9.0, strength: 0.5 },
      Gust { start: 34.0, strength: -0.5 },
      Gust { start: 60.0, strength: 0.4 },
      Gust { start: 86.0, strength: -0.5 },
      Gust { start: 113.0, strength: 0.5 },
      Gust { start: 138.0, strength: -0.4 },
      Gust { start: 165.0, strength: 0.5 },
      Gust { start: 190.0, strength: -0.5 },
      Gust { start: 217.0, strength: 0.4 },
    ],
    sky: :overcast,
  },
]
