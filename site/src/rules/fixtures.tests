// Small offices whose times can be worked out by hand.
import ./clock { hour, minute }
import ./line { Neighbor }
import ./office { Clerk, Office }
import ./visit { Visit }

// Nobody is in line, no window needs anything, and clerks wait for half an hour.
pub fn empty_office() -> Office {
  clerks = [Clerk {}, Clerk {}, Clerk {}, Clerk {}, Clerk {}]
  Office { clerks, patience: 30 * minute, closes_at: 4 * hour }
}

// People who are there at opening, with these numbers of folders. Each folder takes ten minutes.
pub fn early_birds(stacks: [Int]) -> List<Neighbor> {
  List.filled_by(stacks.size, number => {
    Neighbor {
      number,
      comes_at: 0,
      load: :folders(stacks[number]),
      takes: stacks[number] * 10 * minute,
    }
  })
}

pub fn office_with_photo_line(stacks: [Int]) -> Office {
  var made = empty_office()
  made.clerks[0].neighbors = early_birds(stacks)
  made
}

// The minutes are counted from opening.
pub fn stroll_to_minute(edit playing: Visit, minutes: Int) {
  while playing.now < minutes * minute and not playing.is_over() { playing.tick() }
}
