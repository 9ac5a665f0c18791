// The driver, the cart and the two bottles, out in the town.
import json { Json }
import ./rulebook { departures, in_sight, is_allowed, moved, notebook, whereabouts }
import ./streets { Exit, Turn, Ways }
import ./town { Town }

// The two bottles are told apart by their foil tops.
pub type Bottle = gold | blue
pub Bottle is Json

pub type Place = on_cart | at(corner: Size)

// Where the bottles are. Each has one field, so there are exactly two, and each is in one place.
pub data Bottles { gold: Place = :on_cart, blue: Place = :on_cart }

pub fn Bottles.place(self, bottle: Bottle) -> Place {
  match bottle {
    :gold => @gold
    :blue => @blue
  }
}

pub fn Bottles.put(edit self, bottle: Bottle, place: Place) {
  match bottle {
    :gold => @gold = place
    :blue => @blue = place
  }
}

// Where everything really is. `arrival` is the exit that the cart came in by.
pub data Stop { arrival: Exit, bottles: Bottles }

// A drive counts exits clockwise from the road just used, so a turn of 0 goes back along it.
pub type Move = drive(Turn) | set_down(Bottle) | collect(Bottle)
pub Move is Json

// What the driver can tell about a bottle.
pub type Seen = on_cart | here | out_of_sight

// All that the fog lets the driver see. It has nothing that says which corner this is.
pub data Sight { gold: Seen = :on_cart, blue: Seen = :on_cart }

pub const both_on_cart = Sight { gold: :on_cart, blue: :on_cart }

pub fn Sight.of(self, bottle: Bottle) -> Seen {
  claim result == if bottle == :gold { @gold } else { @blue }

  match bottle {
    :gold => @gold
    :blue => @blue
  }
}

// What the driver sees from here.
pub fn Stop.sight(self) -> Sight {
  claim result == in_sight(self)

  Sight { gold: @look_for(@bottles.gold), blue: @look_for(@bottles.blue) }
}

fn Stop.look_for(self, place: Place) -> Seen {
  match place {
    :on_cart => :on_cart
    :at(corner) => if corner == @arrival.corner { :here } else { :out_of_sight }
  }
}

// `cart` is the exit that the cart came in by, at the corner where it stands. The fields are
// private, so that the rest of the page has to go by `sight`, as the driver does.
pub type Round { town: Town, cart: Exit, bottles: Bottles }
  claim @town.has(@cart)
  claim every bottle: Bottle {
    if @bottles.place(bottle) is :at(corner) { corner < @town.size }
  }

// Every round begins at the town's first exit.
pub const start = Exit { corner: 0, slot: 0 }

pub fn Round.new(town: Town) -> Round {
  claim identical(result.town, town)
  claim result.cart == start and every bottle: Bottle { result.bottles.place(bottle) == :on_cart }

  Round { town, cart: start, bottles: Bottles {} }
}

// The round once these moves have been made from the start, leaving out any that can't be.
pub fn Round.after(town: Town, moves: [Move]) -> Round {
  claim result.is_after(town, moves)

  var round = Round(town)
  for move in moves { _ = round.make(move) }

  round
}

pub spec fn Round.is_after(self, town: Town, moves: [Move]) -> Bool {
  identical(@town, town) and @stop() == whereabouts(town, moves)
}

fn Round.stop(self) -> Stop { Stop { arrival: @cart, bottles: @bottles } }

pub fn Round.sight(self) -> Sight {
  claim result == in_sight(@stop())
  claim every bottle: Bottle {
    (result.of(bottle) == :here) == (@bottles.place(bottle) == :at(@cart.corner))
      and (result.of(bottle) == :on_cart) == (@bottles.place(bottle) == :on_cart)
  }

  @stop().sight()
}

// Returns false, and changes nothing, if the move can't be made.
pub fn Round.make(edit self, move: Move) -> Bool {
  claim identical(@town, old @town)
  claim result == is_allowed(@town, old @stop(), move)
  claim if result { @stop() == moved(@town, old @stop(), move) } else { identical(self, old self) }
  claim if move is :drive(turn) {
    result == (turn < @town.ways)
      and (not result or @town.streets.far_end(@cart) == (old @cart).turned(turn, @town.ways))
  } else {
    @cart == old @cart
  }

  claim if move is :set_down(bottle) {
    result == (old @bottles.place(bottle) == :on_cart)
      and (not result or @bottles.place(bottle) == :at(@cart.corner))
  }

  claim if move is :collect(bottle) {
    result == (old @bottles.place(bottle) == :at(@cart.corner))
      and (not result or @bottles.place(bottle) == :on_cart)
  }

  // A bottle stays where it is unless the driver handles that very bottle.
  claim every bottle: Bottle {
    move == :set_down(bottle)
      or move == :collect(bottle)
      or @bottles.place(bottle) == old @bottles.place(bottle)
  }

  match move {
    :drive(turn) if turn < @town.ways => @cart = @town.across(@cart.turned(turn, @town.ways))
    :set_down(bottle) if @sight().of(bottle) == :on_cart => @bottles.put(bottle, :at(@cart.corner))
    :collect(bottle) if @sight().of(bottle) == :here => @bottles.put(bottle, :on_cart)
    else => return false
  }

  true
}

// Nobody is ever stranded: after any drive, going back returns to the corner that was left.
pub proof fn going_back_returns(before: Round, turn: Turn) {
  require turn < before.town.ways
  claim after(after(before, :drive(turn)), :drive(0)).cart
    == before.cart.turned(turn, before.town.ways)
}

fn after(before: Round, move: Move) -> Round {
  var round = before
  _ = round.make(move)
  round
}

// A line of the driver's notebook: a move, and what could be seen once it was made.
pub data Note { move: Move, sight: Sight }

// Makes the moves from the start, and leaves out any that can't be made.
pub fn take_notes(town: Town, moves: [Move]) -> List<Note> {
  claim result == notebook(town, moves)

  // This is what the street shows.
  claim last_sight(result) == in_sight(whereabouts(town, moves))

  // The notebook and the replay have the same number of stops.
  claim streets_driven(result) == departures(town, moves).size

  var round = Round(town), notes = List<Note>()
  for at, move in moves {
    invariant identical(round.town, town) and round.stop() == whereabouts(town, moves[..at])
    invariant notes == notebook(town, moves[..at])
    invariant last_sight(notes) == in_sight(round.stop())

    if round.make(move) { notes.push(Note { move, sight: round.sight() }) }
  }

  notes
}

// For when the fog has lifted: how things stood as the cart left each stop, and how they stand now.
pub fn real_stops(town: Town, moves: [Move]) -> List<Stop> {
  claim result == departures(town, moves) + [whereabouts(town, moves)]

  var round = Round(town), stops = List<Stop>()
  for at, move in moves {
    invariant identical(round.town, town) and round.stop() == whereabouts(town, moves[..at])
    invariant stops == departures(town, moves[..at])

    before = round.stop()
    if round.make(move) and move is :drive(_) { stops.push(before) }
  }

  stops.push(round.stop())
  stops
}

pub fn last_sight(notes: [Note]) -> Sight { notes.last()?.sight else both_on_cart }

pub fn streets_driven(notes: [Note]) -> Int { notes.count(note => note.move is :drive(_)) }

pub fn turns_of(moves: [Move]) -> List<Turn> {
  moves.filter_map(move => if move is :drive(turn) { turn } else { none })
}
