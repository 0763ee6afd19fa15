// Finds the divided rooms that only make sense once moved walls are known. The search takes their
// second parts for additions, or for parts of a neighbor. This also has the ways to move a part.
import ./costs
import ./doors
import ./layout { RoomId }
import ./pairing { Pairing }
import ./scoring
import ./site { Built, Site }
import ./walls { Flank, MovedWall }

// A planned room, and the measured room that a part would share it with.
pub data Home { planned: RoomId, mate: RoomId }

pub fn Home.with_part(self, part: RoomId) -> Built { :divided(min(@mate, part), max(@mate, part)) }

pub fn Home.has_door(self, site: Site, part: RoomId) -> Bool {
  site.survey.layout.has_door(part, @mate)
}

// Sizes and labels allow it, though it may still need moved walls.
pub fn Home.could_take(self, site: Site, part: RoomId) -> Bool {
  claim if result { site.allows(@planned, @with_part(part)) }

  built = @with_part(part)
  costs.of_room(site, @planned, built) is not none
    and (not site.needs_walls(@planned, built) or costs.are_near(site, @mate, part))
}

// It's none for an addition and for an undivided room.
pub fn home_of(pairing: Pairing, part: RoomId) -> Home? {
  planned = try pairing.planned_as[part]
  :divided(a, b) = pairing.built[planned] else return none
  Home { planned, mate: if a == part { b } else { a } }
}

// A pairing, and the moved walls that it shows.
pub data Reading { pairing: Pairing, moved: List<MovedWall> }

pub fn Reading.new(site: Site, take pairing: Pairing) -> Reading {
  Reading { moved: walls.find_moved(site, pairing), pairing }
}

fn Reading.has_moved_wall(self, room: RoomId) -> Bool {
  @moved.any(wall => wall.flank(room) is not none)
}

// If the room's division needs moved walls, it has them.
pub fn Reading.bears_out(self, site: Site, room: RoomId) -> Bool {
  not site.needs_walls(room, @pairing.built[room]) or @has_moved_wall(room)
}

fn Reading.baseless_divisions(self, site: Site) -> Int {
  site.plan.layout.rooms().count(room => not @bears_out(site, room))
}

// Moved walls explain any sides of this room that changed.
pub fn Reading.explains(self, site: Site, room: RoomId) -> Bool {
  overlay = walls.overlay_of(site, @pairing, @moved, room) else return true
  walls.unexplained_axes(site, @moved, Flank { room, overlay }).is_empty()
}

pub fn Reading.unexplained_rooms(self, site: Site) -> List<RoomId> {
  site.plan.layout.rooms().filter(room => not @explains(site, room))
}

// Every room whose division needs moved walls has them.
pub fn are_borne_out(site: Site, pairing: Pairing) -> Bool {
  not site.plan.layout.rooms().any(room => site.needs_walls(room, pairing.built[room]))
    or Reading(site, pairing).baseless_divisions(site) == 0
}

pub fn find_beside_moved_walls(site: Site, take pairing: Pairing) -> Pairing {
  proved require pairing.is_allowed(site)
  claim result.is_allowed(site)

  var best = pairing
  for part in 0..site.survey.rooms.size {
    trials = divisions_with(site, best, part)
    trial = trials.min_by(divided => {
      (loose_ends(site, divided), scoring.of_house(site, divided.pairing))
    }) else continue

    if loose_ends(site, trial) < loose_ends(site, Reading(site, copy best)) {
      best = copy trial.pairing
    }
  }

  best
}

// Lists the ways to make this measured room the second part of a room that has a moved wall.
fn divisions_with(site: Site, pairing: Pairing, part: RoomId) -> List<Reading> {
  proved require pairing.is_allowed(site)
  claim every trial in result { trial.pairing.is_allowed(site) }

  if not could_leave(site, pairing, part) { return [] }

  site.plan.layout.rooms().filter_map(planned => {
    :whole(mate) = pairing.built[planned] else return none
    home = Home { planned, mate }
    if not costs.are_near(site, mate, part) or not home.could_take(site, part) { return none }

    trials = placements(site, pairing, part, home)
      .filter(trial => could_have_wall(site, trial, planned))
      .map(trial => Reading(site, trial))
      .filter(trial => trial.has_moved_wall(planned) and trial.baseless_divisions(site) == 0)
    likeliest(site, trials)
  })
}

// Makes this measured room a part at that home. It's none if that needs moved walls and has none.
pub fn given_to(site: Site, pairing: Pairing, part: RoomId, home: Home) -> Reading? {
  claim if result is some(trial)
      and pairing.is_allowed(site)
      and site.is_unpinned(part)
      and home.could_take(site, part) {
    trial.pairing.is_allowed(site)
  }

  needs_walls = site.needs_walls(home.planned, home.with_part(part))
  trials = placements(site, pairing, part, home)
    .filter(trial => not needs_walls or could_have_wall(site, trial, home.planned))
    .map(trial => Reading(site, trial))
    .filter(trial => trial.bears_out(site, home.planned))
  likeliest(site, trials)
}

fn could_have_wall(site: Site, pairing: Pairing, room: RoomId) -> Bool {
  site.plan.adjacent(room).any(other => walls.could_have_moved(site, pairing, room, other))
}

// It's an addition or a part of a divided room, and it isn't pinned there.
pub fn could_leave(site: Site, pairing: Pairing, part: RoomId) -> Bool {
  site.is_unpinned(part)
    and (pairing.planned_as[part] is none or home_of(pairing, part) is not none)
}

// Lists the ways to put a part in this home, in place of any that it has.
fn placements(site: Site, pairing: Pairing, part: RoomId, home: Home) -> List<Pairing> {
  claim if pairing.is_allowed(site) and site.is_unpinned(part) and home.could_take(site, part) {
    every trial in result { trial.is_allowed(site) }
  }

  withdrawals(site, pairing.rebuilt(home.planned, :whole(home.mate)), part)
    .map(trial => trial.rebuilt(home.planned, home.with_part(part)))
}

// Lists the ways to make a part an addition. Its room may have been divided all the same, with a
// part that the search passed over for this one.
pub fn withdrawals(site: Site, pairing: Pairing, part: RoomId) -> List<Pairing> {
  claim not result.is_empty()
  claim if pairing.is_allowed(site) and site.is_unpinned(part) {
    every trial in result { trial.is_allowed(site) }
  }

  var trials: List<Pairing> = [without_part(site, pairing, part)]
  if home_of(pairing, part) is some(home) and spare_for(site, pairing, home) is some(spare) {
    trials.push(pairing.rebuilt(home.planned, home.with_part(spare)))
  }

  trials
}

pub fn without_part(site: Site, pairing: Pairing, part: RoomId) -> Pairing {
  claim if pairing.is_allowed(site) and site.is_unpinned(part) { result.is_allowed(site) }

  home = home_of(pairing, part) else return copy pairing
  pairing.rebuilt(home.planned, :whole(home.mate))
}

// Returns the addition that would best serve as a part at this home.
pub fn spare_for(site: Site, pairing: Pairing, home: Home) -> RoomId? {
  claim if result is some(spare) { home.could_take(site, spare) }

  site.survey.layout.rooms()
    .filter(room => pairing.planned_as[room] is none and home.could_take(site, room))
    .min_by(room => {
      cost = costs.of_room(site, home.planned, home.with_part(room))
        else panic("a room that could be a part has a cost")
      (cost, not home.has_door(site, room))
    })
}

// Prefers the trial with the fewest divisions that lack their walls, then the fewest unexplained
// sides, and then the lowest cost.
pub fn likeliest(site: Site, trials: [Reading]) -> Reading? {
  claim match result {
    some(trial) => trials.has(trial)
    none => trials.is_empty()
  }

  if trials is [only] { return only }

  trials.min_by(trial => {
    sides = walls.unexplained_sides(site, trial.pairing, trial.moved)
    (trial.baseless_divisions(site), sides, scoring.of_house(site, trial.pairing))
  })
}

// What a pairing leaves unexplained. Each field only breaks ties in the one before it. An addition
// and its doors don't count, so that being rid of one is never a reason to call it a part.
data LooseEnds { sides: Int, changed_doors: Int, doorless_partitions: Int }

LooseEnds is Ordered

fn loose_ends(site: Site, reading: Reading) -> LooseEnds {
  pairing = reading.pairing
  LooseEnds {
    sides: walls.unexplained_sides(site, pairing, reading.moved),
    changed_doors: doors.changes(site, pairing).count(change => {
      :added(a, b) = change else return true
      pairing.planned_as[a] is not none and pairing.planned_as[b] is not none
    }),
    doorless_partitions: pairing.built.count(built => {
      built is :divided(a, b) and not site.survey.layout.has_door(a, b)
    }),
  }
}
