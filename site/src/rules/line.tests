fn neighbor(number: Int) -> Holder {
  :neighbor(Neighbor { number, comes_at: 0, load: :folders(1), takes: 2 })
}

test "turns end in the order that people joined, however short a later one is" {
  var line = Line()
  line.join(neighbor(0), 3)
  line.join(:shoe(:left), 2)
  line.join(neighbor(1), 1)

  var ended = List<Holder?>()
  for _ in 0..7 { ended.push(line.serve()) }
  expect ended == [none, none, neighbor(0), none, Holder.shoe(:left), neighbor(1), none]
}

test "a shoe is called only at the front" {
  var line = Line()
  line.join(neighbor(0), 1)
  line.join(:shoe(:right), 5)
  expect line.called() is none
  _ = line.serve()
  expect line.called() == :right
}

test "the next person gets a whole turn when a shoe leaves the front" {
  var line = Line()
  line.join(:shoe(:left), 5)
  line.join(neighbor(0), 2)
  _ = line.serve()
  line.withdraw(:left)
  expect line.spent == 0 and line.places.map(place => place.holder) == [neighbor(0)]
}

test "a shoe that leaves the middle doesn't disturb the turn at the front" {
  var line = Line()
  line.join(neighbor(0), 2)
  line.join(:shoe(:left), 5)
  line.join(neighbor(1), 2)
  _ = line.serve()
  line.withdraw(:left)
  expect line.spent == 1 and line.places.map(place => place.ticket) == [0, 2]
}
