// Makes up the neighbors who come to one window.
import random { Rng }
import ./clock { hour, minute }
import ./line { Load, Neighbor }
import ./office { Pace }

// A load takes its usual time, give or take its leeway.
pub fn usual_time(load: Load, pace: Pace) -> Int {
  match load {
    :folders(count) => count * pace.per_folder
    :parcel => 20 * minute
    :pillow => 30 * minute
  }
}

pub fn leeway(load: Load, pace: Pace) -> Int {
  match load {
    :folders(_) => usual_time(load, pace) / 10
    :parcel => 10 * minute
    :pillow => 0
  }
}

// The wait that people will put up with changes every hour, so a line that's badly timed on one lap
// may suit on the next. About one neighbor in five brings one of the `oddities`.
pub fn gather(edit rng: Rng, pace: Pace, oddities: [Load], until: Int) -> List<Neighbor> {
  var neighbors = List<Neighbor>(), clerk_free_at = 0, tolerated = 0
  for now in 0..until by 5 * minute {
    if now % hour == 0 { tolerated = rng.between(25, 90) * minute }
    while clerk_free_at - now < tolerated {
      load = pick_load(edit rng, oddities)
      takes = usual_time(load, pace) + rng.between(-leeway(load, pace), leeway(load, pace))
      neighbors.push(Neighbor { number: neighbors.size, comes_at: now, load, takes })
      clerk_free_at += takes
    }
  }

  neighbors
}

fn pick_load(edit rng: Rng, oddities: [Load]) -> Load {
  if rng.below(5) == 0 and rng.choice(oddities) is some(oddity) { return oddity }
  :folders(rng.between(1, 3))
}
