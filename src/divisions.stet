// Finds the divided rooms that only make sense once moved walls are known. The search takes their
// second parts for additions, or for parts of a neighbor. This also has the ways to move a part.
import ./costs
import ./doors
import ./layout { RoomId }
import ./pairing { Pairing }
import ./scoring
import ./site { Built, Site }
import ./walls { Flank, MovedWall }

// A planned room, and the measured room that a part would share it with.
pub data Home { planned: RoomId, mate: RoomId }

pub fn Home.with_part(self, part: RoomId) -> Built { :divided(min(@mate, part), max(@mate, part)) }

// Sizes and labels allow it, though it may still need moved walls.
pub fn Home.could_take(self, site: Site, part: RoomId) -> Bool {
  claim if result { site.allows(@planned, @with_part(part)) }

  built = @with_part(part)
  costs.of_room(site, @planned, built) is not none
    and (not site.needs_walls(@planned, built) or costs.are_near(site, @mate, part))
}

// It's none for an addition and for an undivided room.
pub fn home_of(pairing: Pairing, part: RoomId) -> Home? {
  planned = try pairing.planned_as[part]
  :divided(a, b) = pairing.built[planned] else return none
  Home { planned, mate: if a == part { b } else { a } }
}

// A pairing, and the moved walls that it shows.
pub data Reading { pairing: Pairing, moved: List<MovedWall> }

pub fn Reading.new(site: Site, take pairing: Pairing) -> Reading {
  Reading { moved: walls.find_moved(site, pairing), pairing }
}

fn Reading.has_moved_wall(self, room: RoomId) -> Bool {
  @moved.any(wall => wall.flank(room) is not none)
}

// If the room's division needs moved walls, it has them.
pub fn Reading.bears_out(self, site: Site, room: RoomId) -> Bool {
  not site.needs_walls(room, @pairing.built[room]) or @has_moved_wall(room)
}

fn Reading.baseless_divisions(self, site: Site) -> Int {
  site.plan.layout.rooms().count(room => not @bears_out(site, room))
}

// Every room whose division needs moved walls has them.
pub fn are_borne_out(site: Site, pairing: Pairing) -> Bool {
  not site.plan.layout.rooms().any(room => site.needs_walls(room, pairing.built[room]))
    or Reading(site, pairing).baseless_divisions(site) == 0
}

pub fn join_parts(site: Site, take pairing: Pairing) -> Pairing {
  proved require pairing.is_allowed(site)
  claim result.is_allowed(site)

  var best = pairing
  for part in 0..site.survey.rooms.size {
    trials = joinings(site, best, part)
    trial = trials.min_by(joined => {
      (loose_ends(site, joined), scoring.of_house(site, joined.pairing))
    }) else continue

    if loose_ends(site, trial) < loose_ends(site, Reading(site, copy best)) {
      best = copy trial.pairing
    }
  }

  best
}

// Lists the ways to make this measured room the second part of a room that has a moved wall.
fn joinings(site: Site, pairing: Pairing, part: RoomId) -> List<Reading> {
  proved require pairing.is_allowed(site)
  claim every trial in result { trial.pairing.is_allowed(site) }

  if not could_leave(site, pairing, part) { return [] }

  site.plan.layout.rooms().filter_map(planned => {
    :whole(mate) = pairing.built[planned] else return none
    home = Home { planned, mate }
    if not costs.are_near(site, mate, part) or not home.could_take(site, part) { return none }

    joined = without_part(site, pairing, part).rebuilt(planned, home.with_part(part))
    if not could_have_wall(site, joined, planned) { return none }

    trial = Reading(site, joined)
    is_borne_out = trial.has_moved_wall(planned) and trial.baseless_divisions(site) == 0
    if is_borne_out { trial } else { none }
  })
}

fn could_have_wall(site: Site, pairing: Pairing, room: RoomId) -> Bool {
  site.plan.adjacent(room).any(other => walls.could_have_moved(site, pairing, room, other))
}

// It's an addition or a part of a divided room, and no label ties it there.
pub fn could_leave(site: Site, pairing: Pairing, part: RoomId) -> Bool {
  site.is_unlabeled(part)
    and (pairing.planned_as[part] is none or home_of(pairing, part) is not none)
}

pub fn without_part(site: Site, pairing: Pairing, part: RoomId) -> Pairing {
  claim if pairing.is_allowed(site) and site.is_unlabeled(part) { result.is_allowed(site) }

  home = home_of(pairing, part) else return copy pairing
  pairing.rebuilt(home.planned, :whole(home.mate))
}

// What a pairing leaves unexplained. Each field only breaks ties in the one before it. An addition
// and its doors don't count, so that being rid of one is never a reason to call it a part.
data LooseEnds { sides: Int, changed_doors: Int, doorless_partitions: Int }

LooseEnds is Ordered

fn loose_ends(site: Site, reading: Reading) -> LooseEnds {
  pairing = reading.pairing
  LooseEnds {
    sides: walls.unexplained_sides(site, pairing, reading.moved),
    changed_doors: doors.changes(site, pairing).count(change => {
      :added(a, b) = change else return true
      pairing.planned_as[a] is not none and pairing.planned_as[b] is not none
    }),
    doorless_partitions: pairing.built.count(built => {
      built is :divided(a, b) and not site.survey.layout.has_door(a, b)
    }),
  }
}
