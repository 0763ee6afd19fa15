// Settles whether a room is a part or an addition. The search only weighs moved walls against
// everything else, and this rule outranks its costs.
import ./divisions { Home, Reading }
import ./layout { RoomId }
import ./pairing { Pairing }
import ./site { Site }
import ./walls

// No part is without a door to the rest of its room, and yet has one to another room that it could
// be a part of by size alone.
pub spec fn follow_doors(site: Site, pairing: Pairing) -> Bool {
  every part in 0..site.survey.rooms.size { follows_its_door(site, pairing, part) }
}

spec fn follows_its_door(site: Site, pairing: Pairing, part: RoomId) -> Bool {
  own = divisions.home_of(pairing, part) else return true
  if not site.is_unlabeled(part) or site.survey.layout.is_door(part, own.mate) { return true }

  every mate, owner in pairing.planned_as {
    if owner is some(planned)
        and planned != own.planned
        and site.survey.layout.is_door(part, mate) {
      home = Home { planned, mate }
      not home.could_take(site, part) or site.needs_walls(planned, home.with_part(part))
    }
  }
}

pub fn settle(site: Site, take pairing: Pairing) -> Pairing {
  proved require pairing.is_allowed(site)
  claim result.is_allowed(site)

  if not site.survey.layout.rooms().any(room => divisions.could_leave(site, pairing, room)) {
    return pairing
  }

  var best = Reading(site, pairing)
  for planned in 0..site.plan.rooms.size { best = undivided(site, best, planned) else continue }
  best.pairing
}

// Makes one of a divided room's parts an addition, if moved walls call for that.
fn undivided(site: Site, reading: Reading, planned: RoomId) -> Reading? {
  proved require reading.pairing.is_allowed(site)
  claim if result is some(trial) { trial.pairing.is_allowed(site) }

  :divided(a, b) = reading.pairing.built[planned] else return none
  var trials = List<Reading>()
  for part in [a, b] {
    invariant every trial in trials { trial.pairing.is_allowed(site) }

    if not site.is_unlabeled(part) { continue }

    if as_addition(site, reading, part) is some(trial) { trials.push(trial) }
  }

  divisions.likeliest(site, trials)
}

// Takes a part for an addition, if a moved wall then explains more than the division does.
fn as_addition(site: Site, divided: Reading, part: RoomId) -> Reading? {
  proved require divided.pairing.is_allowed(site) and site.is_unlabeled(part)
  claim if result is some(trial) { trial.pairing.is_allowed(site) }

  planned = try divided.pairing.planned_as[part]
  alone = divisions.without_part(site, divided.pairing, part)
  for neighbor in site.plan.adjacent(planned) {
    var trials: List<Pairing> = [alone]

    // The neighbor's own part may have been called an addition for want of this very wall.
    if alone.built[neighbor] is :whole(mate) {
      home = Home { planned: neighbor, mate }
      if divisions.spare_for(site, divided.pairing, home) is some(spare) {
        trials.push(alone.rebuilt(neighbor, home.with_part(spare)))
      }
    }

    for pairing in trials {
      if not walls.could_have_moved(site, pairing, planned, neighbor) { continue }

      trial = Reading(site, pairing)
      if explains_more(site, trial, divided, planned) { return trial }
    }
  }

  none
}

// This room has a moved wall, and nothing is left unexplained in it or across those walls. Some
// room is explained that wasn't before, and none has lost its explanation.
fn explains_more(site: Site, trial: Reading, before: Reading, planned: RoomId) -> Bool {
  own_walls = trial.moved.filter(wall => wall.flank(planned) is not none)
  (left, left_before) = (trial.unexplained_rooms(site), before.unexplained_rooms(site))
  not own_walls.is_empty()
    and left.size < left_before.size
    and left.all(room => left_before.has(room) and own_walls.all(wall => wall.flank(room) is none))
}
