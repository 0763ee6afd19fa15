// Settles whose part a room is, or that it's an addition. The search only weighs doors and moved
// walls against everything else, and these rules outrank its costs.
import ./divisions { Home, Reading }
import ./layout { RoomId }
import ./pairing { Pairing }
import ./site { Site }
import ./walls

// Each part is where its doors put it, unless they may be the plan's own.
pub spec fn follow_doors(site: Site, pairing: Pairing) -> Bool {
  every part in 0..site.survey.rooms.size { follows_doors(site, pairing, part) }
}

spec fn follows_doors(site: Site, pairing: Pairing, part: RoomId) -> Bool {
  own = divisions.home_of(pairing, part) else return true
  if not site.is_unlabeled(part) { return true }

  every mate, owner in pairing.planned_as {
    if owner is some(planned) and planned != own.planned {
      other = Home { planned, mate }
      if other.could_take(site, part) and not site.needs_walls(planned, other.with_part(part)) {
        not is_past_its_door(site, pairing, part, own, other)
          and not is_taken_by_planned_door(site, pairing, part, own, other)
      }
    }
  }
}

// The part opens into the other room and not its own. That's only allowed if the door may be the
// plan's, and size favors its own room, or favors neither and the part opens into a third.
spec fn is_past_its_door(
  site: Site,
  pairing: Pairing,
  part: RoomId,
  own: Home,
  other: Home,
) -> Bool {
  found = site.survey.layout
  if found.is_door(part, own.mate) or not found.is_door(part, other.mate) { return false }

  // The other room's own part can have such a door too, and then either may be the plan's.
  may_be_planned = site.plan.layout.is_door(own.planned, other.planned)
    and every room, owner in pairing.planned_as {
      if owner == other.planned and found.is_door(room, own.mate) {
        room != other.mate and not found.is_door(room, other.mate) and own.could_take(site, room)
      }
    }

  has_third_room = any room, owner in pairing.planned_as {
    found.is_door(part, room)
      and owner is some(third)
      and third != own.planned
      and third != other.planned
  }

  (fills_own, fills_other) =
    (has_planned_size(site, part, own), has_planned_size(site, part, other))
  not (may_be_planned and if fills_own == fills_other { has_third_room } else { fills_own })
}

// The part would bring just the other room to its planned size, and no part of that room does. All
// that ties it to its own is a door that may be the plan's.
spec fn is_taken_by_planned_door(
  site: Site,
  pairing: Pairing,
  part: RoomId,
  own: Home,
  other: Home,
) -> Bool {
  found = site.survey.layout
  found.is_door(part, own.mate)
    and site.plan.layout.is_door(own.planned, other.planned)
    and has_planned_size(site, part, other)
    and not has_planned_size(site, part, own)
    and every room, owner in pairing.planned_as {
      (if owner == other.planned {
        not found.is_door(own.mate, room)
          and (room == other.mate or not has_planned_size(site, room, other))
      })
        and if owner is some(planned) and room != own.mate and found.is_door(part, room) {
          not Home { planned, mate: room }.could_take(site, part)
        }
    }
}

// Corrects one room at a time, until none needs it. A room is only handed on once from each owner,
// and every other correction undoes a division, so that comes to an end.
pub fn settle(site: Site, take pairing: Pairing) -> Pairing {
  proved require pairing.is_allowed(site)
  claim result.is_allowed(site) and follow_doors(site, result)

  if not site.survey.layout.rooms().any(room => divisions.could_leave(site, pairing, room)) {
    return pairing
  }

  var best = Reading(site, pairing), handed_on = Set<(RoomId, RoomId?)>()
  loop {
    var has_changed = false
    for part in 0..site.survey.rooms.size {
      invariant has_changed or every done in 0..part { follows_doors(site, best.pairing, done) }

      from = (RoomId(part), best.pairing.planned_as[part])
      best = corrected(site, best.pairing, part, not handed_on.has(from)) else continue
      handed_on.add(from)
      has_changed = true
    }

    // Moved walls can't be judged until every part is in its own room.
    if has_changed { continue }

    for planned in 0..site.plan.rooms.size {
      invariant has_changed or follow_doors(site, best.pairing)

      best = undivided(site, best, planned) else continue
      has_changed = true
    }

    if not has_changed { return best.pairing }
  }
}

// Without a label, either of a divided room's parts may be the one that's out of place.
fn corrected(site: Site, pairing: Pairing, part: RoomId, may_hand_on: Bool) -> Reading? {
  proved require pairing.is_allowed(site)
  claim match result {
    some(trial) => trial.pairing.is_allowed(site)
    none => follows_doors(site, pairing, part)
  }

  trial = try reassigned(site, pairing, part, may_hand_on)
  own = divisions.home_of(pairing, part) else return trial
  other = reassigned(site, pairing, own.mate, may_hand_on) else return trial
  divisions.likeliest(site, [trial, other])
}

// Takes a room from one that it doesn't belong to. It's none if nothing has to change.
fn reassigned(site: Site, pairing: Pairing, part: RoomId, may_hand_on: Bool) -> Reading? {
  proved require pairing.is_allowed(site)
  claim match result {
    some(trial) => trial.pairing.is_allowed(site)
    none => follows_doors(site, pairing, part)
  }

  if not divisions.could_leave(site, pairing, part) { return none }

  homes = other_homes(site, pairing, part)
  own = divisions.home_of(pairing, part)
  opens_elsewhere = own?.has_door(site, part) != true
    and homes.any(home => home.has_door(site, part) and could_join(site, pairing, part, home))
  if may_hand_on and handed_on(site, pairing, part, homes, opens_elsewhere) is some(trial) {
    return trial
  }

  // A part that can't go to the room that it opens into still can't stay in one that it doesn't.
  if own is none or not opens_elsewhere { return none }
  if not may_hand_on {
    return Reading(site, divisions.without_part(site, pairing, part))
  }

  trials = divisions.withdrawals(site, pairing, part)
  divisions.likeliest(site, trials.map(trial => Reading(site, trial)))
}

// Lists the other rooms that could take this one as a part, if need be in place of their own.
fn other_homes(site: Site, pairing: Pairing, part: RoomId) -> List<Home> {
  claim every home in result { home.could_take(site, part) }
  claim every mate, owner in pairing.planned_as {
    if owner is some(planned) and owner != pairing.owner(part) {
      home = Home { planned, mate }
      result.has(home) or not home.could_take(site, part)
    }
  }

  owner = pairing.planned_as[part]
  site.survey.layout.rooms().filter_map(mate => {
    home = Home { planned: try pairing.planned_as[mate], mate }
    if home.planned != owner and home.could_take(site, part) { home } else { none }
  })
}

// Any moved walls that it would take to be a part here are there.
fn could_join(site: Site, pairing: Pairing, part: RoomId, home: Home) -> Bool {
  not site.needs_walls(home.planned, home.with_part(part))
    or divisions.given_to(site, pairing, part, home) is not none
}

// How strongly a room is tied to a home. A door counts for more than giving it its planned size.
fn bond(site: Site, part: RoomId, home: Home) -> Int {
  2 * Int(home.has_door(site, part)) + Int(has_planned_size(site, part, home))
}

fn has_planned_size(site: Site, part: RoomId, home: Home) -> Bool {
  site.simplest_overlay(home.planned, home.with_part(part))?.changed_sides(site.tolerances) == 0
}

// Gives a room to the home that it has the strongest bond with, of those that will have it.
fn handed_on(
  site: Site,
  pairing: Pairing,
  part: RoomId,
  homes: [Home],
  needs_door: Bool,
) -> Reading? {
  proved require pairing.is_allowed(site) and site.is_unlabeled(part)
  proved require every home in homes { home.could_take(site, part) }
  claim if result is some(trial) { trial.pairing.is_allowed(site) }

  rival = try (divisions.home_of(pairing, part) else weakest(site, pairing, part, homes))
  better = homes.filter(home => {
    home.planned != rival.planned
      and bond(site, part, home) > bond(site, part, rival)
      and (home.has_door(site, part) or not needs_door)
  })

  must_leave = needs_door and pairing.planned_as[part] is not none

  // A large building can have many homes with equal bonds, so the rival's neighbors go first.
  adjacent = site.plan.adjacent(rival.planned)
  ranks = better.map(home => (-bond(site, part, home), not adjacent.has(home.planned)))
  for rank in Set.of(ranks).keys().sorted() {
    var trials = List<Reading>()
    for index, home in better {
      if ranks[index] == rank and moved_in(site, pairing, part, home, must_leave) is some(trial) {
        trials.push(trial)
      }
    }

    if divisions.likeliest(site, trials) is some(trial) { return trial }
  }

  none
}

// Bonds only choose between two homes, so an addition needs one to turn down.
fn weakest(site: Site, pairing: Pairing, part: RoomId, homes: [Home]) -> Home? {
  if homes.all(home => bond(site, part, home) == 0) { return none }

  homes
    .sorted_by(home => bond(site, part, home))
    .first_where(home => could_join(site, pairing, part, home))
}

// Makes a room a part at this home, unless it would be an addition there. If that pushes out a part
// that has a bond, that one has to find another home, unless the newcomer can't stay where it is.
fn moved_in(site: Site, pairing: Pairing, part: RoomId, home: Home, must_leave: Bool) -> Reading? {
  proved require pairing.is_allowed(site)
    and site.is_unlabeled(part)
    and home.could_take(site, part)
  claim if result is some(trial) { trial.pairing.is_allowed(site) }

  holder = divisions.home_of(pairing, home.mate)?.mate
  if holder is some(held) and hold(site, pairing, held, home) >= hold(site, pairing, part, home) {
    return none
  }

  trial = try divisions.given_to(site, pairing, part, home)
  if as_addition(site, trial, part) is not none { return none }

  pushed_out = holder else return trial
  if trial.pairing.planned_as[pushed_out] is not none { return trial }
  if rehoused(site, trial.pairing, pushed_out) is some(after) { return after }
  if must_leave or bond(site, pushed_out, home) == 0 { trial } else { none }
}

// Of two rooms that could be a home's part, one that opens into it and into no other home goes
// first, and then one that gives it its planned size.
fn hold(site: Site, pairing: Pairing, part: RoomId, home: Home) -> (Bool, Bool) {
  opens_elsewhere = site.survey.layout.neighbors[part].any(mate => {
    planned = pairing.planned_as[mate] else return false
    planned != home.planned and Home { planned, mate }.could_take(site, part)
  })

  (home.has_door(site, part) and not opens_elsewhere, has_planned_size(site, part, home))
}

// Gives a room that was pushed out to an undivided room that it has a bond with.
fn rehoused(site: Site, pairing: Pairing, part: RoomId) -> Reading? {
  proved require pairing.is_allowed(site)
  claim if result is some(trial) { trial.pairing.is_allowed(site) }

  if not site.is_unlabeled(part) { return none }

  homes = other_homes(site, pairing, part)
    .filter(home => pairing.built[home.planned] is :whole(_) and bond(site, part, home) > 0)
  for home in homes.sorted_by(home => -bond(site, part, home)) {
    trial = divisions.given_to(site, pairing, part, home) else continue
    if as_addition(site, trial, part) is none { return trial }
  }

  none
}

// Makes one of a divided room's parts an addition, if moved walls call for that, or if the division
// has lost the walls that it needed.
fn undivided(site: Site, reading: Reading, planned: RoomId) -> Reading? {
  proved require reading.pairing.is_allowed(site)
  claim if result is some(trial) { trial.pairing.is_allowed(site) }

  :divided(a, b) = reading.pairing.built[planned] else return none
  var trials = List<Reading>()
  for part in [a, b] {
    invariant every trial in trials { trial.pairing.is_allowed(site) }

    if not site.is_unlabeled(part) { continue }

    if not reading.bears_out(site, planned) {
      trials.push(Reading(site, divisions.without_part(site, reading.pairing, part)))
    } else if as_addition(site, reading, part) is some(trial) {
      trials.push(trial)
    }
  }

  divisions.likeliest(site, trials)
}

// Takes a part for an addition, if a moved wall then explains more than the division does.
fn as_addition(site: Site, divided: Reading, part: RoomId) -> Reading? {
  proved require divided.pairing.is_allowed(site) and site.is_unlabeled(part)
  claim if result is some(trial) { trial.pairing.is_allowed(site) }

  planned = try divided.pairing.planned_as[part]
  alone = divisions.without_part(site, divided.pairing, part)
  for neighbor in site.plan.adjacent(planned) {
    var trials: List<Pairing> = [alone]

    // The neighbor's own part may have been called an addition for want of this very wall.
    if alone.built[neighbor] is :whole(mate) {
      home = Home { planned: neighbor, mate }
      if divisions.spare_for(site, divided.pairing, home) is some(spare) {
        trials.push(alone.rebuilt(neighbor, home.with_part(spare)))
      }
    }

    for pairing in trials {
      if not walls.could_have_moved(site, pairing, planned, neighbor) { continue }

      trial = Reading(site, pairing)
      if explains_more(site, trial, divided, planned) { return trial }
    }
  }

  none
}

// This room has a moved wall, and nothing is left unexplained in it or across those walls. Some
// room is explained that wasn't before, and none has lost its explanation.
fn explains_more(site: Site, trial: Reading, before: Reading, planned: RoomId) -> Bool {
  own_walls = trial.moved.filter(wall => wall.flank(planned) is not none)
  (left, left_before) = (trial.unexplained_rooms(site), before.unexplained_rooms(site))
  not own_walls.is_empty()
    and left.size < left_before.size
    and left.all(room => left_before.has(room) and own_walls.all(wall => wall.flank(room) is none))
}
