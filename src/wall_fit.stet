// Finds a pairing in which only walls have moved. The beam search weighs moved walls last, so it
// can prefer a division or a join that happens to fit the same sizes.
//
// Each time that this search takes a room to have changed, it next looks for the neighbor that
// explains that. So most wrong guesses end at once.
import ./costs
import ./doors
import ./layout { RoomId }
import ./pairing { Pairing }
import ./perfect_fit { Distances }
import ./plan { Axis }
import ./site { Site }
import ./sizing
import ./walls { Flank, MovedWall }

// A dozen lookalike rooms can be tried in too many orders, so the search stops after this much
// work, which takes under a tenth of a second. Weighing one place is a step.
const most_steps = 2_000_000
const steps_per_guess = 100

// A planned room that a measured one could be, and how it would lie there.
data Place { measured: RoomId, flank: Flank, cost: Int }

// `open` has the places that agree with all those that are taken.
data Guess { taken: List<Place>, moved: List<MovedWall>, open: List<Place> }

fn Guess.cost(self) -> Int { @taken.sum(place => place.cost) }

type Search { distances: Distances, steps: Int = 0, best: Guess? = none }

// No room is missing, divided or added, and the doors and the entrance are the plan's.
pub fn keeps_layout(site: Site, pairing: Pairing) -> Bool {
  pairing.built.all(built => built is :whole(_))
    and not pairing.planned_as.has(none)
    and doors.changes(site, pairing).is_empty()
}

// Returns a pairing that keeps the layout, and whose moved walls explain each side that changed.
// That's `likely` if it will do, and otherwise the cheapest.
pub fn find(site: Site, likely: Pairing) -> Pairing? {
  proved require likely.is_allowed(site)
  claim if result is some(pairing) { pairing.is_allowed(site) and pairing.is_undivided() }

  (drawn, found) = (site.plan.layout, site.survey.layout)
  if drawn.names.size != found.names.size or drawn.doors().size != found.doors().size {
    return none
  }

  if keeps_layout(site, likely)
      and walls.unexplained_sides(site, likely, walls.find_moved(site, likely)) == 0 {
    return likely
  }

  var search = Search { distances: Distances(site) }
  search.extend(site, Guess { taken: [], moved: [], open: places(site, search.distances) })
  var pairing = Pairing(site)
  for place in (try search.best).taken { pairing.pair(place.flank.room, :whole(place.measured)) }

  is_allowed = drawn.rooms().all(planned => {
    pairing.built[planned] is :whole(measured) and site.pins_allow(planned, :whole(measured))
  })

  if not is_allowed { panic("each room takes a place that its label allows") }
  pairing
}

// Lists the cheapest first. A room that has its planned size only lies the way that shows that.
fn places(site: Site, distances: Distances) -> List<Place> {
  (drawn, found) = (site.plan.layout, site.survey.layout)
  var all = List<Place>()
  for room in drawn.rooms() {
    for measured in found.rooms() {
      has_its_doors = drawn.neighbors[room].size == found.neighbors[measured].size
        and distances.drawn[drawn.entrance][room] == distances.found[found.entrance][measured]
      if not has_its_doors { continue }

      cost = costs.of_room(site, room, :whole(measured)) else continue
      overlays = site.overlays(room, :whole(measured))
      unchanged = overlays.first_where(overlay => overlay.changed_sides(site.tolerances) == 0)
      if unchanged is some(overlay) {
        all.push(Place { measured, flank: Flank { room, overlay }, cost })
      } else {
        all += overlays.map(overlay => Place { measured, flank: Flank { room, overlay }, cost })
      }
    }
  }

  all.sort_by_int(place => place.cost)
  all
}

// Tries each way to finish a guess, and keeps the cheapest.
fn Search.extend(edit self, site: Site, guess: Guess) {
  if @best is some(best) and guess.cost() >= best.cost() { return }

  for place in guess.taken {
    axis = walls.unexplained_axes(site, guess.moved, place.flank).first() else continue
    @explain(site, guess, place.flank, axis)
    return
  }

  measured = hardest_to_place(site, guess) else {
    @best = guess
    return
  }

  for place in guess.open {
    if place.measured == measured { @try_place(site, guess, place, []) }
  }
}

// Tries each wall that could explain this side of a room.
fn Search.explain(edit self, site: Site, guess: Guess, flank: Flank, axis: Axis) {
  for place in guess.taken + guess.open {
    wall = walls.wall_beside(site, flank, place.flank) else continue
    if wall.axis == axis and not guess.moved.any(other => wall.contradicts(other)) {
      @try_place(site, guess, place, [wall])
    }
  }
}

// Two rooms have the plan's doors between them if they're as many doors apart as in the plan.
fn Search.try_place(edit self, site: Site, guess: Guess, place: Place, moved: [MovedWall]) {
  if @steps > most_steps { return }

  @steps += steps_per_guess + guess.open.size + guess.taken.size * guess.moved.size
  (drawn, found) = (@distances.drawn[place.flank.room], @distances.found[place.measured])
  open = guess.open.filter(other => {
    other.measured != place.measured and drawn[other.flank.room] == found[other.measured]
  })

  var taken = guess.taken
  taken.push_unique(place)
  @extend(site, Guess { taken, moved: guess.moved + moved, open })
}

// Rooms that must have changed go first, so that a dead end is met before lookalikes are tried in
// every order.
fn hardest_to_place(site: Site, guess: Guess) -> RoomId? {
  var choices = List.filled(site.survey.rooms.size, (0, 0))
  for place in guess.open {
    choices[place.measured].0 += Int(place.cost == 0)
    choices[place.measured].1 += 1
  }

  var rooms = Set.of(site.survey.layout.rooms())
  for place in guess.taken { _ = rooms.swap_remove(place.measured) }
  rooms.keys().min_by(room => choices[room])
}
