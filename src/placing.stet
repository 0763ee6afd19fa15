// The ways to put a part in a home, or take it out. The callers decide whether to.
import ./costs
import ./homes { Home, home_of }
import ./layout { RoomId }
import ./pairing { Pairing }
import ./readings { Reading, likeliest }
import ./site { Site }
import ./walls

// Makes this measured room a part at that home. It's none if that needs moved walls and has none.
pub fn given_to(site: Site, pairing: Pairing, part: RoomId, home: Home) -> Reading? {
  claim if result is some(trial)
      and pairing.is_allowed(site)
      and site.is_unpinned(part)
      and home.could_take(site, part) {
    trial.pairing.is_allowed(site)
  }

  needs_walls = site.needs_walls(home.planned, home.with_part(part))
  trials = placements(site, pairing, part, home)
    .filter(trial => not needs_walls or could_have_wall(site, trial, home.planned))
    .map(trial => Reading(site, trial))
    .filter(trial => trial.bears_out(site, home.planned))
  likeliest(site, trials)
}

// Any moved walls that it would take to be a part here are there.
pub fn could_be_part(site: Site, pairing: Pairing, part: RoomId, home: Home) -> Bool {
  not site.needs_walls(home.planned, home.with_part(part))
    or home_of(pairing, part) == home
    or given_to(site, pairing, part, home) is not none
}

// This quick test is false only if the room has no moved wall.
pub fn could_have_wall(site: Site, pairing: Pairing, room: RoomId) -> Bool {
  site.plan.adjacent(room).any(other => walls.could_have_moved(site, pairing, room, other))
}

// Lists the ways to put a part in this home, in place of any that it has.
pub fn placements(site: Site, pairing: Pairing, part: RoomId, home: Home) -> List<Pairing> {
  claim if pairing.is_allowed(site) and site.is_unpinned(part) and home.could_take(site, part) {
    every trial in result { trial.is_allowed(site) }
  }

  withdrawals(site, pairing.rebuilt(home.planned, :whole(home.mate)), part)
    .map(trial => trial.rebuilt(home.planned, home.with_part(part)))
}

// Lists the ways to make a part an addition. Its room may have been divided all the same, with a
// part that the search passed over for this one.
pub fn withdrawals(site: Site, pairing: Pairing, part: RoomId) -> List<Pairing> {
  claim not result.is_empty()
  claim if pairing.is_allowed(site) and site.is_unpinned(part) {
    every trial in result { trial.is_allowed(site) }
  }

  var trials: List<Pairing> = [without_part(site, pairing, part)]
  if home_of(pairing, part) is some(home) and spare_for(site, pairing, home) is some(spare) {
    trials.push(pairing.rebuilt(home.planned, home.with_part(spare)))
  }

  trials
}

pub fn without_part(site: Site, pairing: Pairing, part: RoomId) -> Pairing {
  claim if pairing.is_allowed(site) and site.is_unpinned(part) { result.is_allowed(site) }

  home = home_of(pairing, part) else return copy pairing
  pairing.rebuilt(home.planned, :whole(home.mate))
}

// Returns the addition that would best serve as a part at this home.
pub fn spare_for(site: Site, pairing: Pairing, home: Home) -> RoomId? {
  claim if result is some(spare) { home.could_take(site, spare) }

  site.survey.layout.rooms()
    .filter(room => pairing.planned_as[room] is none and home.could_take(site, room))
    .min_by(room => {
      cost = costs.of_room(site, home.planned, home.with_part(room))
        else panic("a room that could be a part has a cost")
      (cost, not home.has_door(site, room))
    })
}
