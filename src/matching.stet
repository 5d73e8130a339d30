// Picks a different desk for each of several candidates, which is how kept.stet shares out the
// reserves. Picking for one at a time could take the only desk that suits the next.
import ./seating { Candidate, Seating }

// Who else is after a desk, from the cheapest desk to keep to the dearest.
pub type Rival = nobody | offered | going_back

pub data Option { desk: Int, rival: Rival }

// The desks that would do for a candidate, with the best first.
pub data Wish { candidate: Candidate, options: List<Option> }

// Returns whom each desk is picked for. It grants the earlier wishes first, and takes no dearer
// desk where cheaper ones can go round.
pub fn grant(wishes: [Wish], seating: Seating) -> Map<Int, Candidate> {
  var search = Search { wishes, seating }, is_granted = List.filled(wishes.size, false)
  for dearest in Rival.all {
    search.tried = Set()
    for at, edit has_desk in is_granted {
      if has_desk { continue }
      has_desk = search.place(at, dearest)
      if has_desk { search.tried = Set() }
    }
  }

  var granted = Map<Int, Candidate>()
  for desk, at in search.holders { granted[desk] = wishes[at].candidate }
  granted
}

// `holders` has the position of the wish that each desk is kept for. A desk that has been `tried`
// leads nowhere until someone else is placed.
type Search {
  wishes: [Wish],
  seating: read Seating,
  holders: Map<Int, Int> = Map(),
  tried: Set<Int> = Set(),
}

// Finds a desk that isn't kept yet, or else one whose holder can be given another.
fn Search.place(edit self, at: Int, dearest: Rival) -> Bool {
  desks = @wishes[at].options
    .filter(option => Int(option.rival) <= Int(dearest))
    .map(option => option.desk)
  for desk in desks {
    if @holders.has(desk) or @is_beside_twin(at, desk) { continue }
    @holders[desk] = at
    return true
  }

  for desk in desks {
    if not @holders.has(desk) or @tried.has(desk) or @is_beside_twin(at, desk) { continue }
    @tried.add(desk)
    holder = replace(edit @holders[desk], at)
    if @place(holder, dearest) { return true }
    @holders[desk] = holder
  }

  false
}

// Two desks are no use to two candidates with one variant if they adjoin.
fn Search.is_beside_twin(self, at: Int, desk: Int) -> Bool {
  variant = @wishes[at].candidate.variant
  @seating.desks_around(desk).any(other => {
    other != desk
      and @holders.get(other) is some(holder)
      and @wishes[holder].candidate.variant == variant
  })
}
