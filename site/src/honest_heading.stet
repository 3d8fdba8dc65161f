// Shows that the advice's heading describes only what the player can do. The game never runs this
// file, which judges the heading by what pressing does to the line and not by how it's worked out.
part of wording

// How many presses it takes to have a shoe in the nearest line, or none if two don't do it.
pub fn presses_to_join(start: Visit) -> Int? {
  require not start.is_over()

  spec heading = advice_heading(start)
  claim (heading == "Your place at") == (result == 0)
  claim (heading == "If you join the line at") == (result == 1)
  claim (heading == "If you fetch and rejoin at") == (result == 2)
  claim (heading == "Passing") == (result is none)

  var visit = copy start
  if is_in_nearest_line(visit) { return 0 }
  visit.press()
  if is_in_nearest_line(visit) { return 1 }
  visit.press()
  if is_in_nearest_line(visit) { 2 } else { none }
}

fn is_in_nearest_line(visit: Visit) -> Bool {
  line = visit.line(nearest(visit.now))
  line.held_by(:left) + line.held_by(:right) > 0
}
