// Finds the divided rooms that only make sense once moved walls are known. The search takes their
// second parts for additions, or for parts of a neighbor.
import ./costs
import ./doors
import ./layout { RoomId }
import ./pairing { Pairing }
import ./scoring
import ./site { Built, Site }
import ./walls

// Every room whose division needs moved walls has them.
pub fn are_borne_out(site: Site, pairing: Pairing) -> Bool {
  needy = List
    .filled_by(pairing.built.size, room => RoomId(room))
    .filter(room => site.needs_walls(room, pairing.built[room]))
  needy.is_empty() or have_moved_walls(site, pairing, needy)
}

fn have_moved_walls(site: Site, pairing: Pairing, rooms: [RoomId]) -> Bool {
  moved = walls.find_moved(site, pairing)
  rooms.all(room => moved.any(wall => wall.flank(room) is not none))
}

pub fn join_parts(site: Site, take pairing: Pairing) -> Pairing {
  proved require pairing.is_allowed(site)
  claim result.is_allowed(site)

  var best = pairing
  for part in 0..site.survey.rooms.size {
    trials = joinings(site, best, part)
    trial = trials.min_by(joined => (loose_ends(site, joined), scoring.of_house(site, joined)))
      else continue
    if loose_ends(site, trial) < loose_ends(site, best) { best = trial }
  }

  best
}

// Lists the ways to make this measured room a part of a room that has a moved wall.
fn joinings(site: Site, pairing: Pairing, part: RoomId) -> List<Pairing> {
  proved require pairing.is_allowed(site)
  claim every trial in result { trial.is_allowed(site) }

  var trials = List<Pairing>()
  for planned in 0..site.plan.rooms.size {
    trial = with_part(site, pairing, planned, part) else continue
    if have_moved_walls(site, trial, [planned]) and are_borne_out(site, trial) {
      trials.push(trial)
    }
  }

  trials
}

// Gives an undivided room a second part, which was an addition or a part of another room.
fn with_part(site: Site, pairing: Pairing, planned: RoomId, part: RoomId) -> Pairing? {
  proved require pairing.is_allowed(site)
  claim if result is some(trial) { trial.is_allowed(site) }

  :whole(own) = pairing.built[planned] else return none
  joined = Built.divided(min(own, part), max(own, part))
  if not costs.are_near(site, own, part) or costs.of_room(site, planned, joined) is none {
    return none
  }

  owner = pairing.planned_as[part] else return pairing.rebuilt(planned, joined)
  :divided(a, b) = pairing.built[owner] else return none
  rest = Built.whole(if a == part { b } else { a })
  if costs.of_room(site, owner, rest) is none { return none }
  pairing.rebuilt(owner, rest).rebuilt(planned, joined)
}

// What a pairing leaves unexplained. Each field only breaks ties in the one before it. An addition
// and its doors don't count, so that being rid of one is never a reason to call it a part.
data LooseEnds { sides: Int, changed_doors: Int, doorless_partitions: Int }

LooseEnds is Ordered

fn loose_ends(site: Site, pairing: Pairing) -> LooseEnds {
  LooseEnds {
    sides: walls.unexplained_sides(site, pairing),
    changed_doors: doors.changes(site, pairing).count(change => {
      :added(a, b) = change else return true
      pairing.planned_as[a] is not none and pairing.planned_as[b] is not none
    }),
    doorless_partitions: pairing.built.count(built => {
      built is :divided(a, b) and not site.survey.layout.has_door(a, b)
    }),
  }
}
