// The office on one day: everything that's settled before the player walks in.
import ./circuit { Desk }
import ./clock { minute }
import ./line { Neighbor }

pub table Pace | per_folder: Int {
  brisk        | 5 * minute
  steady       | 10 * minute
  drowsy       | 15 * minute
}

// `neighbors` are in the order that they come.
pub data Clerk { needs: List<Desk> = [], pace: Pace = :steady, neighbors: List<Neighbor> = [] }

// `patience` is how long a clerk calls for a shoe's owner before moving on.
pub data Office { clerks: [Clerk; 5], patience: Int, closes_at: Int }

pub fn Office.clerk(self, desk: Desk) -> read Clerk { @clerks[Int(desk)] }
