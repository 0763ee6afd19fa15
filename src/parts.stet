// Settles whose part a room is, or that it's an addition. The search only weighs doors and moved
// walls against everything else, and these rules outrank its costs.
import ./doorways { entered_homes, follows_doors }
import ./homes { Home, could_leave, fills, home_of, other_homes, size_favors }
import ./layout { RoomId }
import ./pairing { Pairing }
import ./placing { could_be_part }
import ./readings { Reading, likeliest }
import ./site { Site }
import ./ties { Part }
import ./walls

// Each part is where its doors put it, unless they may be the plan's own.
pub spec fn follow_doors(site: Site, pairing: Pairing) -> Bool {
  every part in 0..site.survey.rooms.size { follows_doors(site, pairing, part) }
}

// Corrects one room at a time, until none needs it. A room is only handed on once from each owner,
// and every other correction undoes a division, so that comes to an end.
pub fn apply_rules(site: Site, take pairing: Pairing) -> Pairing {
  proved require pairing.is_allowed(site)
  claim result.is_allowed(site) and follow_doors(site, result)

  if not site.survey.layout.rooms().any(room => could_leave(site, pairing, room)) { return pairing }

  var best = Reading(site, pairing), handed_on = Set<(RoomId, RoomId?)>()
  loop {
    var has_changed = false
    for part in 0..site.survey.rooms.size {
      invariant has_changed or every done in 0..part { follows_doors(site, best.pairing, done) }

      from = (RoomId(part), best.pairing.planned_as[part])
      best = corrected(site, best.pairing, part, not handed_on.has(from)) else continue
      handed_on.add(from)
      has_changed = true
    }

    // Moved walls can't be judged until every part is in its own room.
    if has_changed { continue }

    for part in 0..site.survey.rooms.size {
      invariant has_changed or follow_doors(site, best.pairing)

      from = (RoomId(part), best.pairing.planned_as[part])
      if handed_on.has(from) { continue }

      best = across_door(site, best, part) else continue
      handed_on.add(from)
      has_changed = true
    }

    if has_changed { continue }

    for planned in 0..site.plan.rooms.size {
      invariant has_changed or follow_doors(site, best.pairing)

      best = undivided(site, best, planned) else continue
      has_changed = true
    }

    if not has_changed { return best.pairing }
  }
}

// Without a label, either of a divided room's parts may be the one that's out of place.
fn corrected(site: Site, pairing: Pairing, part: RoomId, may_hand_on: Bool) -> Reading? {
  proved require pairing.is_allowed(site)
  claim match result {
    some(trial) => trial.pairing.is_allowed(site)
    none => follows_doors(site, pairing, part)
  }

  trial = try reassigned(site, pairing, part, may_hand_on)
  own = home_of(pairing, part) else return trial
  other = reassigned(site, pairing, own.mate, may_hand_on) else return trial
  likeliest(site, [trial, other])
}

// Takes a room from one that it doesn't belong to. It's none if nothing has to change.
fn reassigned(site: Site, pairing: Pairing, part: RoomId, may_hand_on: Bool) -> Reading? {
  proved require pairing.is_allowed(site)
  claim match result {
    some(trial) => trial.pairing.is_allowed(site)
    none => follows_doors(site, pairing, part)
  }

  if not could_leave(site, pairing, part) { return none }

  homes = other_homes(site, pairing, part)
  own = home_of(pairing, part)

  // Moved walls are slow to find, and whatever they showed, this part would have no better home.
  if own is some(home)
      and doorways.all_give_way(site, pairing, part, home)
      and not homes.any(other => size_favors(site, part, other, home)) {
    return none
  }

  tied = Part(site, pairing, part)
  opens_elsewhere = not (own is some(home) and tied.entered.has(home))
    and tied.entered.any(home => could_be_part(site, pairing, part, home))
  if may_hand_on and given_to_best(site, pairing, tied, homes, opens_elsewhere) is some(trial) {
    return trial
  }

  // A part that can't go to the room that it opens into still can't stay in one that it doesn't.
  if own is none or not opens_elsewhere { return none }
  if not may_hand_on {
    return Reading(site, placing.without_part(site, pairing, part))
  }

  trials = placing.withdrawals(site, pairing, part)
  likeliest(site, trials.map(trial => Reading(site, trial)))
}

// Gives a room to the home that it has the strongest tie to, of those that will have it.
fn given_to_best(
  site: Site,
  pairing: Pairing,
  part: Part,
  homes: [Home],
  needs_door: Bool,
) -> Reading? {
  proved require pairing.is_allowed(site) and site.is_unpinned(part.room)
  proved require every home in homes { home.could_take(site, part.room) }
  claim if result is some(trial) { trial.pairing.is_allowed(site) }

  rival = try (home_of(pairing, part.room) else weakest(site, pairing, part, homes))

  // Of the rooms on both sides of a door that may be the plan's, the likelier one gets it.
  may_have_planned_door = part.may_have_planned_door(site)
  better = homes.filter(home => {
    if may_have_planned_door and pairing.planned_as[part.room] is none {
      return part.entered.has(home)
    }

    home.planned != rival.planned
      and part.tie(site, home) > part.tie(site, rival)
      and (part.entered.has(home) or not needs_door)
  })

  must_leave = needs_door and pairing.planned_as[part.room] is not none

  // A large building can have many homes with equal ties, so the rival's neighbors go first.
  adjacent = site.plan.adjacent(rival.planned)
  ranks = better.map(home => {
    (part.tie(site, home), may_have_planned_door or adjacent.has(home.planned))
  })

  for rank in Set.of(ranks).keys().sorted().reversed() {
    var trials = List<Reading>()
    for index, home in better {
      if ranks[index] == rank and moved_in(site, pairing, part, home, must_leave) is some(trial) {
        trials.push(trial)
      }
    }

    if likeliest(site, trials) is some(trial) { return trial }
  }

  none
}

// Ties only choose between two homes, so an addition needs one to turn down.
fn weakest(site: Site, pairing: Pairing, part: Part, homes: [Home]) -> Home? {
  if homes.all(home => not part.is_tied_to(site, home)) { return none }

  homes
    .sorted_by(home => part.tie(site, home))
    .first_where(home => could_be_part(site, pairing, part.room, home))
}

// Makes a room a part at this home, unless it would be an addition there. If that pushes out a part
// that has a tie, that one has to find another home, unless the newcomer can't stay where it is.
fn moved_in(site: Site, pairing: Pairing, part: Part, home: Home, must_leave: Bool) -> Reading? {
  proved require pairing.is_allowed(site)
    and site.is_unpinned(part.room)
    and home.could_take(site, part.room)
  claim if result is some(trial) { trial.pairing.is_allowed(site) }

  holder = home_of(pairing, home.mate).map(shared => Part(site, pairing, shared.mate))
  if holder is some(held) and not part.goes_before(site, held, home) { return none }

  trial = try placing.given_to(site, pairing, part.room, home)
  if as_addition(site, trial, part.room) is not none { return none }

  pushed_out = holder else return trial
  if trial.pairing.planned_as[pushed_out.room] is not none { return trial }
  if rehoused(site, trial.pairing, pushed_out.room) is some(after) { return after }

  if must_leave or not pushed_out.is_tied_to(site, home) { trial } else { none }
}

// Gives a room that was pushed out to an undivided room that it has a tie to.
fn rehoused(site: Site, pairing: Pairing, room: RoomId) -> Reading? {
  proved require pairing.is_allowed(site)
  claim if result is some(trial) { trial.pairing.is_allowed(site) }

  if not site.is_unpinned(room) { return none }

  part = Part(site, pairing, room)
  var homes = other_homes(site, pairing, room)
    .filter(home => pairing.built[home.planned] is :whole(_) and part.is_tied_to(site, home))
  homes.sort_with((a, b) => part.tie(site, a) > part.tie(site, b))
  for home in homes {
    trial = placing.given_to(site, pairing, room, home) else continue
    if as_addition(site, trial, room) is none { return trial }
  }

  none
}

// Where neither size nor its door settles whose part a room is, gives it to the room on the other
// side of that door if less has then changed.
fn across_door(site: Site, reading: Reading, room: RoomId) -> Reading? {
  proved require reading.pairing.is_allowed(site)
  claim if result is some(trial) { trial.pairing.is_allowed(site) }

  pairing = reading.pairing
  own = try home_of(pairing, room)
  if not site.is_unpinned(room) { return none }

  // A part that keeps the plan's door, in a room that's explained, can't do better.
  if not own.has_door(site, room) and reading.explains(site, own.planned) { return none }

  part = Part(site, pairing, room)
  if not part.may_have_planned_door(site) { return none }

  var trials: List<Reading> = [copy reading]
  for home in other_homes(site, pairing, room) {
    invariant every trial in trials { trial.pairing.is_allowed(site) }

    if part.tie(site, home) == part.tie(site, own)
        and moved_in(site, pairing, part, home, false) is some(trial) {
      trials.push(trial)
    }
  }

  trial = try likeliest(site, trials)
  if trial.pairing == pairing { none } else { trial }
}

// Makes one of a divided room's parts an addition, if moved walls call for that, or if the division
// has lost the walls that it needed.
fn undivided(site: Site, reading: Reading, planned: RoomId) -> Reading? {
  proved require reading.pairing.is_allowed(site)
  claim if result is some(trial) { trial.pairing.is_allowed(site) }

  :divided(a, b) = reading.pairing.built[planned] else return none
  var trials = List<Reading>()
  for part in [a, b] {
    invariant every trial in trials { trial.pairing.is_allowed(site) }

    if not site.is_unpinned(part) { continue }

    if not reading.bears_out(site, planned) {
      trials.push(Reading(site, placing.without_part(site, reading.pairing, part)))
    } else if as_addition(site, reading, part) is some(trial) {
      trials.push(trial)
    }
  }

  likeliest(site, trials)
}

// Takes a part for an addition, if a moved wall then explains more than the division does.
fn as_addition(site: Site, divided: Reading, part: RoomId) -> Reading? {
  proved require divided.pairing.is_allowed(site) and site.is_unpinned(part)
  claim if result is some(trial) { trial.pairing.is_allowed(site) }

  planned = try divided.pairing.planned_as[part]
  alone = placing.without_part(site, divided.pairing, part)
  for neighbor in site.plan.adjacent(planned) {
    var trials: List<Pairing> = [alone]

    // The neighbor's own part may have been called an addition for want of this very wall.
    if alone.built[neighbor] is :whole(mate) {
      home = Home { planned: neighbor, mate }
      if placing.spare_for(site, divided.pairing, home) is some(spare)
          and not fills_past_its_door(site, divided.pairing, part) {
        trials.push(alone.rebuilt(neighbor, home.with_part(spare)))
      }
    }

    for pairing in trials {
      if not walls.could_have_moved(site, pairing, planned, neighbor) { continue }

      trial = Reading(site, pairing)
      if explains_more(site, trial, divided, planned) { return trial }
    }
  }

  none
}

// The part gives its room its planned size, and has the plan's door from another. That door mustn't
// cost it its place by bringing some addition behind it within the other room's reach.
fn fills_past_its_door(site: Site, pairing: Pairing, part: RoomId) -> Bool {
  own = home_of(pairing, part) else return false
  not own.has_door(site, part)
    and fills(site, part, own)
    and entered_homes(site, pairing, part).has(own)
}

// This room has a moved wall, and nothing is left unexplained in it or across those walls. Some
// room is explained that wasn't before, and none has lost its explanation.
fn explains_more(site: Site, trial: Reading, before: Reading, planned: RoomId) -> Bool {
  own_walls = trial.moved.filter(wall => wall.flank(planned) is not none)
  (left, left_before) = (trial.unexplained_rooms(site), before.unexplained_rooms(site))
  not own_walls.is_empty()
    and left.size < left_before.size
    and left.all(room => left_before.has(room) and own_walls.all(wall => wall.flank(room) is none))
}
