// The line at one window. Places are added at the back, and only the one at the front is served.

pub type Foot = left | right

// What a neighbor leaves in line beside their shoe. It's the only hint of how long they'll take.
// The pillow is the clerk's, for even a nap has to wait its turn.
pub type Load = folders(Int) | parcel | pillow

// `number` counts the neighbors who come to one window, from 0.
pub data Neighbor { number: Int, comes_at: Int, load: Load, takes: Int }

pub type Holder = neighbor(Neighbor) | shoe(Foot)

// `turn_length` is how long the place stays at the front, unless it's taken out.
pub data Place { key ticket: Int, holder: Holder, turn_length: Int }

pub type Line {
  pub readonly places: List<Place> = [],

  // How long the place at the front has been there.
  pub readonly spent: Int = 0,
  pub readonly next_ticket: Int = 0,
}
  // Nobody is ever ahead of someone who joined earlier.
  claim every later in 0..@places.size {
    every earlier in 0..later { @places[earlier].ticket < @places[later].ticket }
  }
  claim every place in @places { place.ticket < @next_ticket }
  claim if @places.is_empty() { @spent == 0 }

pub fn Line.new() -> Line { Line {} }

// The number of places that this shoe holds.
pub fn Line.held_by(self, foot: Foot) -> Int { @places.count(place => place.holder == :shoe(foot)) }

// The player's shoe, if it's that shoe's turn.
pub fn Line.called(self) -> Foot? {
  front = try @places.first()
  if front.holder is :shoe(foot) { foot } else { none }
}

pub fn Line.join(edit self, holder: Holder, turn_length: Int) {
  claim @places == old @places + [Place { ticket: old @next_ticket, holder, turn_length }]
  claim @spent == old @spent

  @places.push(Place { ticket: @next_ticket, holder, turn_length })
  @next_ticket += 1
}

// Spends a tick on the front place, and returns its holder if that ends the turn.
pub fn Line.serve(edit self) -> Holder? {
  spec is_turn_over = old @places.size > 0 and old @spent + 1 >= old @places[0].turn_length
  claim if is_turn_over {
    result == some(old @places[0].holder) and @places == (old @places)[1..] and @spent == 0
  } else {
    result is none and @places == old @places
  }

  if @places.is_empty() { return none }
  @spent += 1
  if @spent < @places[0].turn_length { return none }
  @spent = 0
  @places.remove(0).holder
}

// Takes a shoe out, and leaves everyone else in order.
pub fn Line.withdraw(edit self, foot: Foot) {
  claim @places == (old @places).filter(place => place.holder != :shoe(foot))
  claim if old @called() == foot and old @held_by(foot) == 1 { @places == (old @places)[1..] }

  if @called() == foot { @spent = 0 }
  @places.retain(place => place.holder != :shoe(foot))
}
