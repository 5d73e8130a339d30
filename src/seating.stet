// Who sits where in one room, and which spare desk suits a candidate best.

pub type Position = Int where 1 <= it <= 1_000_000

// Where a desk stands, and what it offers. An aisle is a row or a column with no desks.
pub data Place {
  name: Text,
  row: Position,
  column: Position,
  circuit: Text,
  access: List<Text> = [],
}

// What a room needs to know to seat someone. `id` is their position in the plan.
pub data Candidate { id: Int, variant: Text, needs: List<Text> = [] }

pub type Objection = taken | lacks(need: Text) | same_variant_at(desk: Int)

// A desk is known by its position in `places`. `needed` has the needs of everyone in the plan,
// whichever room they're in. `around` has the desks within a step of each, so that nobody has to
// look through a large room for them.
pub type Seating {
  pub readonly places: List<Place>,
  pub readonly needed: Set<Text>,
  pub readonly occupants: List<Candidate?>,
  around: Frozen<List<List<Int>>>,
}
  claim @occupants.size == @places.size
  claim lists_all_around(@around.value, @places)
  // Everyone's desk meets their needs.
  claim every desk, occupant in @occupants {
    if occupant is some(seated) { serves(@places[desk], seated) }
  }
  // No two neighbors have the same paper.
  claim every one in 0..@places.size {
    every other in 0..@places.size {
      if one != other and @occupants[one] is some(a) and @occupants[other] is some(b) {
        not (a.variant == b.variant and touches(@places[one], @places[other]))
      }
    }
  }

pub spec fn serves(place: Place, candidate: Candidate) -> Bool {
  every need in candidate.needs { place.access.has(need) }
}

pub spec fn touches(a: Place, b: Place) -> Bool {
  a.row - 1 <= b.row <= a.row + 1 and a.column - 1 <= b.column <= a.column + 1
}

spec fn lists_all_around(around: [List<Int>], places: [Place]) -> Bool {
  around.size == places.size
    and every desk, near in around { is_all_around(near, places[desk], places) }
}

spec fn is_all_around(near: [Int], place: Place, places: [Place]) -> Bool {
  (every other in near { 0 <= other < places.size and touches(place, places[other]) })
    and every other in 0..places.size {
      if touches(place, places[other]) { near.has(other) }
    }
}

pub spec fn Seating.suits(self, desk: Int, candidate: Candidate) -> Bool {
  0 <= desk < @places.size
    and @occupants[desk] is none
    and serves(@places[desk], candidate)
    and every other, occupant in @occupants {
      if occupant is some(neighbor) {
        not (neighbor.variant == candidate.variant and touches(@places[desk], @places[other]))
      }
    }
}

// The desk would suit the candidate if whoever has it weren't there.
pub spec fn Seating.would_suit(self, desk: Int, candidate: Candidate) -> Bool {
  0 <= desk < @places.size
    and serves(@places[desk], candidate)
    and every other, occupant in @occupants {
      if other != desk and occupant is some(neighbor) {
        not (neighbor.variant == candidate.variant and touches(@places[desk], @places[other]))
      }
    }
}

pub spec fn Seating.offers_a_need(self, desk: Int) -> Bool {
  0 <= desk < @places.size and any feature in @places[desk].access { @needed.has(feature) }
}

// Counts a diagonal step as one, so adjoining desks are one step apart.
fn Place.steps_to(self, other: Place) -> Int {
  max((@row - other.row).abs(), (@column - other.column).abs())
}

// An access desk offers something that a candidate needs. Any other is plain, whatever it offers.
pub fn Seating.is_access(self, desk: Int) -> Bool {
  claim result == @offers_a_need(desk)

  @places[desk].access.any(feature => @needed.has(feature))
}

pub fn Seating.new(take places: List<Place>, take needed: Set<Text>) -> Seating {
  claim result.places == old places
  claim every occupant in result.occupants { occupant is none }

  occupants = List<Candidate?>.filled(places.size, none)
  around = Frozen.of(places.map(place => desks_around(place, places)))
  Seating { places, needed, occupants, around }
}

fn desks_around(place: Place, places: [Place]) -> List<Int> {
  claim is_all_around(result, place, places)

  var near = List<Int>()
  for desk, other in places {
    if place.steps_to(other) <= 1 { near.push(desk) }
  }

  near
}

// The desk and those that adjoin it.
pub fn Seating.desks_around(self, desk: Int) -> [Int] { @around.value[desk] }

// Says why the candidate can't have this desk, if they can't.
pub fn Seating.objection(self, desk: Int, candidate: Candidate) -> Objection? {
  require 0 <= desk < @places.size
  claim (result is none) == @suits(desk, candidate)

  if @occupants[desk] is not none { return :taken }
  place = @places[desk]
  for need in candidate.needs {
    if not place.access.has(need) { return :lacks(need) }
  }

  for other in @desks_around(desk) {
    neighbor = @occupants[other] else continue
    if neighbor.variant == candidate.variant { return :same_variant_at(other) }
  }

  none
}

pub fn Seating.seat(edit self, desk: Int, candidate: Candidate) {
  proved require @suits(desk, candidate)
  claim @places == old @places and @occupants[desk] == candidate
  claim every other, was in old @occupants { other == desk or @occupants[other] == was }

  @occupants[desk] = candidate
}

pub fn Seating.vacate(edit self, desk: Int) {
  claim @places == old @places and @occupants[desk] is none
  claim every other, was in old @occupants { other == desk or @occupants[other] == was }

  @occupants[desk] = none
}

// What a room server has seen of its machines.
pub data Health { is_working: List<Bool>, failed_circuits: Set<Text> }

// Picks a working desk that suits the candidate. `from` is the desk that they lost in this room.
// Taking one that's `avoided` would cost someone else the desk that's being kept for them.
pub fn Seating.choose(
  self,
  candidate: Candidate,
  from: Int?,
  health: Health,
  avoided: Set<Int> = Set(),
) -> Int? {
  claim if result is some(desk) { @suits(desk, candidate) and health.is_working[desk] }

  // Nobody is turned away while a working desk would suit them.
  claim if result is none {
    every desk in 0..@places.size { not (health.is_working[desk] and @suits(desk, candidate)) }
  }

  var best: Int? = none, least: Drawbacks? = none
  for desk in 0..@places.size {
    invariant (best is none) == (least is none)

    if not health.is_working[desk] or @objection(desk, candidate) is not none { continue }
    drawbacks = @drawbacks(desk, candidate, from, health, avoided)
    if least is some(rival) and rival <= drawbacks { continue }
    (best, least) = (desk, drawbacks)
  }

  best
}

// The rule for choosing a desk: these are compared in their order, and the least wins. Taking
// equipment that someone else may need can leave them with no desk at all, while a weak circuit
// only risks another move.
pub data Drawbacks {
  is_access: Bool,
  unneeded_features: Int,
  spoils_kept_desk: Bool,
  is_on_failed_circuit: Bool,
  steps_from_lost_desk: Int,
}

pub Drawbacks is Ordered

pub fn Seating.drawbacks(
  self,
  desk: Int,
  candidate: Candidate,
  from: Int?,
  health: Health,
  avoided: Set<Int> = Set(),
) -> Drawbacks {
  place = @places[desk]
  Drawbacks {
    is_access: @is_access(desk),
    unneeded_features: place.access.count(feature => not candidate.needs.has(feature)),
    spoils_kept_desk: avoided.has(desk),
    is_on_failed_circuit: health.failed_circuits.has(place.circuit),
    steps_from_lost_desk: if from is some(lost) { place.steps_to(@places[lost]) } else { 0 },
  }
}
