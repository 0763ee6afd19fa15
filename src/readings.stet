// Weighs a pairing by what its moved walls explain. Finding those is slow, so they're kept with it.
import ./layout { RoomId }
import ./pairing { Pairing }
import ./scoring
import ./site { Site }
import ./walls { Flank, MovedWall }

// A pairing, and the moved walls that it shows.
pub data Reading { pairing: Pairing, moved: List<MovedWall> }

pub fn Reading.new(site: Site, take pairing: Pairing) -> Reading {
  Reading { moved: walls.find_moved(site, pairing), pairing }
}

pub fn Reading.has_moved_wall(self, room: RoomId) -> Bool {
  @moved.any(wall => wall.flank(room) is not none)
}

// If the room's division needs moved walls, it has them.
pub fn Reading.bears_out(self, site: Site, room: RoomId) -> Bool {
  not site.needs_walls(room, @pairing.built[room]) or @has_moved_wall(room)
}

pub fn Reading.baseless_divisions(self, site: Site) -> Int {
  site.plan.layout.rooms().count(room => not @bears_out(site, room))
}

// Moved walls explain any sides of this room that changed.
pub fn Reading.explains(self, site: Site, room: RoomId) -> Bool {
  overlay = walls.overlay_of(site, @pairing, @moved, room) else return true
  walls.unexplained_axes(site, @moved, Flank { room, overlay }).is_empty()
}

pub fn Reading.unexplained_rooms(self, site: Site) -> List<RoomId> {
  site.plan.layout.rooms().filter(room => not @explains(site, room))
}

// Every room whose division needs moved walls has them.
pub fn are_borne_out(site: Site, pairing: Pairing) -> Bool {
  not site.plan.layout.rooms().any(room => site.needs_walls(room, pairing.built[room]))
    or Reading(site, pairing).baseless_divisions(site) == 0
}

// Prefers the trial with the fewest divisions that lack their walls, then the fewest unexplained
// sides, and then the lowest cost.
pub fn likeliest(site: Site, trials: [Reading]) -> Reading? {
  claim match result {
    some(trial) => trials.has(trial)
    none => trials.is_empty()
  }

  if trials is [only] { return only }

  trials.min_by(trial => {
    sides = walls.unexplained_sides(site, trial.pairing, trial.moved)
    (trial.baseless_divisions(site), sides, scoring.of_house(site, trial.pairing))
  })
}
