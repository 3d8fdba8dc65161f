// The fifteen days. A day's seed settles its crowds and who needs whose stamp, so it's the same on
// every try. The seeds were picked for the qualities that calendar.tests checks.
import random
import ./circuit { Desk }
import ./clock { hour, minute }
import ./crowd
import ./line { Load }
import ./office { Clerk, Office, Pace }
import ./planner { Plan, quickest }

pub data Day {
  permit: Text,
  note: Text,
  paperwork: Paperwork,
  seed: Int,
  open_hours: Int,
  patience_minutes: Int,
  odd_paces: List<Pace> = [],
  oddities: List<Load> = [],

  // Without chalk there are no estimates, and the player has to count folders.
  has_chalk: Bool = true,
}

// How the windows depend on each other, before they're shuffled.
pub type Paperwork = funnel | braid | fork | diamond | zigzag | hourglass | chain

// In each pair, the first window's stamp is needed at the second.
fn links(paperwork: Paperwork) -> List<(Int, Int)> {
  match paperwork {
    :funnel => [(0, 3), (1, 3), (1, 4), (2, 4)]
    :braid => [(0, 2), (1, 3), (2, 4), (3, 4)]
    :fork => [(0, 1), (0, 2), (1, 3), (2, 4)]
    :diamond => [(0, 1), (0, 2), (0, 3), (1, 4), (2, 4), (3, 4)]
    :zigzag => [(0, 1), (0, 2), (1, 3), (2, 3), (3, 4)]
    :hourglass => [(0, 2), (1, 2), (2, 3), (2, 4)]
    :chain => [(0, 1), (1, 2), (2, 3), (3, 4)]
  }
}

pub fn Day.office(self) -> Office {
  var rng = random.new(@seed), clerks = [Clerk {}, Clerk {}, Clerk {}, Clerk {}, Clerk {}]
  var order = Desk.all.map(desk => desk)
  rng.shuffle(edit order)
  for (first, second) in links(@paperwork) { clerks[Int(order[second])].needs.push(order[first]) }

  rng.shuffle(edit order)
  for i, pace in @odd_paces { clerks[Int(order[i])].pace = pace }

  closes_at = @open_hours * hour
  for i, edit clerk in clerks {
    var stream = random.stream(@seed, i + 1)
    clerk.neighbors = crowd.gather(edit stream, clerk.pace, @oddities, closes_at)
    clerk.needs.sort_by(need => Int(need))
  }

  Office { clerks, patience: @patience_minutes * minute, closes_at }
}

// How a regular wins this day from the morning. Its end is the time to beat.
pub fn Day.plan(self) -> Plan {
  quickest(@office()) else panic("calendar.tests checks that each day has a plan")
}

pub const weekdays: List<Text> = ["Monday", "Tuesday", "Wednesday", "Thursday", "Friday"]

// Days are numbered from 0.
pub fn day_name(number: Int) -> Text {
  "{weekdays[number % weekdays.size]}, week {number / weekdays.size + 1}"
}

pub const days: List<Day> = [
  Day {
    permit: "keep a goat",
    note: "The clerks are rested, and in no hurry to call the next shoe.",
    paperwork: :funnel,
    seed: 334,
    open_hours: 7,
    patience_minutes: 45,
  },
  Day {
    permit: "paint a door blue",
    note: "You can join a line before you have its stamps. Just have them by your turn.",
    paperwork: :braid,
    seed: 1053,
    open_hours: 7,
    patience_minutes: 40,
  },
  Day {
    permit: "sell lemonade",
    note: "One clerk is drowsy today, and takes 15 minutes over every folder.",
    paperwork: :fork,
    seed: 2015,
    open_hours: 7,
    patience_minutes: 35,
    odd_paces: [:drowsy],
  },
  Day {
    permit: "hang a hammock",
    note: "Even a clerk’s nap must wait in line. A pillow takes 30 minutes.",
    paperwork: :hourglass,
    seed: 3006,
    open_hours: 8,
    patience_minutes: 35,
    oddities: [:pillow],
  },
  Day {
    permit: "whistle after dusk",
    note: "The goat ate the chalk, so there are no estimates. Six folders make a lap.",
    paperwork: :braid,
    seed: 4087,
    open_hours: 7,
    patience_minutes: 35,
    has_chalk: false,
  },
  Day {
    permit: "move a piano",
    note: "A brisk new clerk does a folder in 5 minutes. The others are appalled.",
    paperwork: :diamond,
    seed: 5014,
    open_hours: 7,
    patience_minutes: 30,
    odd_paces: [:brisk],
  },
  Day {
    permit: "keep a second goat",
    note: "People have brought parcels, which take anything from 10 to 30 minutes.",
    paperwork: :zigzag,
    seed: 6164,
    open_hours: 6,
    patience_minutes: 30,
    oddities: [:parcel],
  },
  Day {
    permit: "ring a small bell",
    note: "Each window sends you on to another, all in one long chain.",
    paperwork: :chain,
    seed: 7031,
    open_hours: 7,
    patience_minutes: 30,
  },
  Day {
    permit: "dig a modest pond",
    note: "It’s hot. Two clerks are drowsy, and the pillows are out.",
    paperwork: :fork,
    seed: 8074,
    open_hours: 7,
    patience_minutes: 30,
    odd_paces: [:drowsy, :drowsy],
    oddities: [:pillow],
  },
  Day {
    permit: "name a boat",
    note: "No chalk again. Mind which clerk is brisk and which is drowsy.",
    paperwork: :hourglass,
    seed: 9119,
    open_hours: 7,
    patience_minutes: 30,
    odd_paces: [:brisk, :drowsy],
    has_chalk: false,
  },
  Day {
    permit: "fly a large kite",
    note: "An inspector is visiting, so the clerks give up on you sooner.",
    paperwork: :braid,
    seed: 10386,
    open_hours: 7,
    patience_minutes: 20,
  },
  Day {
    permit: "own a tuba",
    note: "It’s market day, with parcels, pillows and a very sleepy clerk.",
    paperwork: :diamond,
    seed: 11137,
    open_hours: 7,
    patience_minutes: 25,
    odd_paces: [:drowsy],
    oddities: [:parcel, :pillow],
  },
  Day {
    permit: "fence in two goats",
    note: "It’s the long chain again, and the inspector is back.",
    paperwork: :chain,
    seed: 12032,
    open_hours: 6,
    patience_minutes: 20,
    odd_paces: [:brisk],
  },
  Day {
    permit: "hold a parade",
    note: "Everything that can slow an office down is happening at once.",
    paperwork: :zigzag,
    seed: 13077,
    open_hours: 6,
    patience_minutes: 20,
    odd_paces: [:brisk, :drowsy],
    oddities: [:parcel, :pillow],
  },
  Day {
    permit: "stop needing permits",
    note: "One long chain, no chalk and little patience. You’re a regular now.",
    paperwork: :chain,
    seed: 14017,
    open_hours: 7,
    patience_minutes: 25,
    odd_paces: [:drowsy],
    oddities: [:pillow],
    has_chalk: false,
  },
]
