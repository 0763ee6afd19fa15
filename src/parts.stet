// Decides whose part a room is, or that it's an addition, by the rules in README.md's "Parts and
// additions". They're below in the same order, under the same numbers.
//
// This is the second of two passes over the parts. The search and divisions.stet only weigh doors
// and moved walls against everything else, and these rules outrank what they found likeliest.
import ./doorways { follows_doors }
import ./homes { Home, could_leave, fills, home_of, other_homes, size_favors }
import ./layout { RoomId }
import ./pairing { Pairing }
import ./placing { could_be_part }
import ./readings { Reading, likeliest }
import ./site { Built, Site }
import ./ties { Part }
import ./walls

// Each part is where its doors put it, unless they may be the plan's own.
pub spec fn follow_doors(site: Site, pairing: Pairing) -> Bool {
  every part in 0..site.survey.rooms.size { follows_doors(site, pairing, part) }
}

// Corrects one room at a time, until none needs it. After a sweep that changes anything, it starts
// again from rule 1, since the later rules can't be judged until every part is in its own room.
pub fn apply_rules(site: Site, take pairing: Pairing) -> Pairing {
  proved require pairing.is_allowed(site)
  claim result.is_allowed(site) and follow_doors(site, result)

  if not site.survey.layout.rooms().any(room => could_leave(site, pairing, room)) { return pairing }

  var draft = Draft { reading: Reading(site, pairing) }
  loop {
    has_changed =
      draft.follow_ties(site) or draft.take_least_changed(site) or draft.follow_moved_walls(site)
    if not has_changed { return draft.reading.pairing }
  }
}

// A pairing that's being corrected. `moves` has each measured room that was corrected, with the
// planned room that it was in. It's only offered to other homes once from each, and every other
// correction undoes a division, so the corrections come to an end.
data Draft { reading: Reading, moves: Set<(RoomId, RoomId?)> = Set() }

// Applies rules 1 to 3 to every measured room, and returns whether that changed anything.
fn Draft.follow_ties(edit self, site: Site) -> Bool {
  proved require @reading.pairing.is_allowed(site)
  claim @reading.pairing.is_allowed(site) and (result or follow_doors(site, @reading.pairing))

  var has_changed = false
  for room in 0..site.survey.rooms.size {
    invariant has_changed or every done in 0..room { follows_doors(site, @reading.pairing, done) }

    pairing = @reading.pairing
    move = (RoomId(room), pairing.planned_as[room])
    trial = if @moves.has(move) {
      for_either_part(site, pairing, room, part => evicted(site, pairing, part))
    } else {
      for_either_part(site, pairing, room, part => by_ties(site, pairing, part))
    }

    @reading = trial else continue
    @moves.add(move)
    has_changed = true
  }

  has_changed
}

// The same for rule 4.
fn Draft.take_least_changed(edit self, site: Site) -> Bool {
  proved require @reading.pairing.is_allowed(site)
  claim @reading.pairing.is_allowed(site) and (result or identical(@reading, old @reading))

  var has_changed = false
  for room in 0..site.survey.rooms.size {
    move = (RoomId(room), @reading.pairing.planned_as[room])
    if @moves.has(move) { continue }

    @reading = by_least_change(site, @reading, room) else continue
    @moves.add(move)
    has_changed = true
  }

  has_changed
}

// The same for rule 5, which is about each planned room.
fn Draft.follow_moved_walls(edit self, site: Site) -> Bool {
  proved require @reading.pairing.is_allowed(site)
  claim @reading.pairing.is_allowed(site) and (result or identical(@reading, old @reading))

  var has_changed = false
  for planned in 0..site.plan.rooms.size {
    @reading = by_moved_walls(site, @reading, planned) else continue
    has_changed = true
  }

  has_changed
}

// Without a label, either of a divided room's parts may be the one that's out of place. So if this
// one needs correcting and so does the other, the likelier correction is made.
fn for_either_part(
  site: Site,
  pairing: Pairing,
  room: RoomId,
  corrected: fn(RoomId) -> Reading?,
) -> Reading? {
  trial = try corrected(room)
  own = home_of(pairing, room) else return trial
  other = corrected(own.mate) else return trial
  likeliest(site, [trial, other])
}

// Applies rules 1 to 3 to a room. It's none if they leave it where it is.
fn by_ties(site: Site, pairing: Pairing, room: RoomId) -> Reading? {
  proved require pairing.is_allowed(site)
  claim match result {
    some(trial) => trial.pairing.is_allowed(site)
    none => follows_doors(site, pairing, room)
  }

  part = try movable_part(site, pairing, room)
  own = part.own else return addition_by_ties(site, pairing, part)
  if is_misplaced(site, pairing, part, own) {
    by_door(site, pairing, part, own)
  } else {
    by_size(site, pairing, part, own)
  }
}

// It's none for a room that can't move, or that plainly has no better home.
fn movable_part(site: Site, pairing: Pairing, room: RoomId) -> Part? {
  proved require pairing.covers(site)

  if not could_leave(site, pairing, room) { return none }

  // A part's ties depend on moved walls, which are slow to find. These tests don't.
  if home_of(pairing, room) is some(own)
      and doorways.all_give_way(site, pairing, room, own)
      and not other_homes(site, pairing, room).any(other => size_favors(site, room, other, own)) {
    return none
  }

  Part(site, pairing, room)
}

// Rule 1: a part belongs to the room that it opens into, and is never given to another.
//
// Rule 2, about a door that may be the plan's own, changes which rooms it counts as opening into.
// doorways.stet works that out, so `Part.entered` allows for it.
fn is_misplaced(site: Site, pairing: Pairing, part: Part, own: Home) -> Bool {
  not part.entered.has(own) and opens_into_a_home(site, pairing, part)
}

fn opens_into_a_home(site: Site, pairing: Pairing, part: Part) -> Bool {
  part.entered.any(home => could_be_part(site, pairing, part.room, home))
}

// Gives a misplaced part to a room that it opens into. If none will have it, it's an addition.
fn by_door(site: Site, pairing: Pairing, part: Part, own: Home) -> Reading {
  proved require pairing.is_allowed(site) and site.is_unpinned(part.room)
  claim result.pairing.is_allowed(site)

  entered = other_homes(site, pairing, part.room).filter(home => part.entered.has(home))
  if given_to_best(site, pairing, part, entered, own) is some(trial) { return trial }

  trials = placing.withdrawals(site, pairing, part.room).map(trial => Reading(site, trial))
  likeliest(site, trials) else panic("any part can be made an addition")
}

// Makes a misplaced part an addition, without looking for another home. It's none for any other.
fn evicted(site: Site, pairing: Pairing, room: RoomId) -> Reading? {
  proved require pairing.is_allowed(site)
  claim match result {
    some(trial) => trial.pairing.is_allowed(site)
    none => follows_doors(site, pairing, room)
  }

  part = try movable_part(site, pairing, room)
  if not is_misplaced(site, pairing, part, try part.own) { return none }

  Reading(site, placing.without_part(site, pairing, room))
}

// Rule 3: where its doors don't decide, a part belongs to the room that it brings to its planned
// size. Since this part isn't misplaced, only size can tie it more strongly to another home.
fn by_size(site: Site, pairing: Pairing, part: Part, own: Home) -> Reading? {
  proved require pairing.is_allowed(site) and site.is_unpinned(part.room)
  claim if result is some(trial) { trial.pairing.is_allowed(site) }

  own_tie = part.tie(site, own)
  better = other_homes(site, pairing, part.room).filter(home => part.tie(site, home) > own_tie)
  given_to_best(site, pairing, part, better, own)
}

// Rules 1 to 3 for a room that was taken for an addition. They only choose between two homes, so it
// needs a rival to turn down, which is the one that it's most weakly tied to.
fn addition_by_ties(site: Site, pairing: Pairing, part: Part) -> Reading? {
  proved require pairing.is_allowed(site) and site.is_unpinned(part.room)
  claim if result is some(trial) { trial.pairing.is_allowed(site) }

  homes = other_homes(site, pairing, part.room)
  if not homes.any(home => part.is_tied_to(site, home)) { return none }

  weakest_first = homes.sorted_by(home => part.tie(site, home))
  rival = try weakest_first.first_where(home => could_be_part(site, pairing, part.room, home))

  // By rule 2, it may go to either side of a door that may be the plan's own, even to the rival.
  if part.may_have_planned_door(site) {
    return given_to_best(site, pairing, part, homes.filter(home => part.entered.has(home)), rival)
  }

  is_bound_by_door = opens_into_a_home(site, pairing, part)
  better = homes.filter(home => {
    home.planned != rival.planned
      and part.tie(site, home) > part.tie(site, rival)
      and (part.entered.has(home) or not is_bound_by_door)
  })

  given_to_best(site, pairing, part, better, rival)
}

// Gives a part to the home that it's most strongly tied to, of those that will have it. Among equal
// ties, it goes to the likeliest.
fn given_to_best(site: Site, pairing: Pairing, part: Part, homes: [Home], rival: Home) -> Reading? {
  proved require pairing.is_allowed(site) and site.is_unpinned(part.room)
  proved require every home in homes { home.could_take(site, part.room) }
  claim if result is some(trial) { trial.pairing.is_allowed(site) }

  // A large building can have many equal ties, so the homes near the rival go first. The two sides
  // of a door that may be the plan's own have to be weighed together, so they all count as near.
  adjacent = site.plan.adjacent(rival.planned)
  ranks = homes.map(home => {
    is_near = part.may_have_planned_door(site) or adjacent.has(home.planned)
    (part.tie(site, home), is_near)
  })

  for rank in Set.of(ranks).keys().sorted().reversed() {
    var trials = List<Reading>()
    for index, home in homes {
      if ranks[index] == rank and moved_in(site, pairing, part, home) is some(trial) {
        trials.push(trial)
      }
    }

    if likeliest(site, trials) is some(trial) { return trial }
  }

  none
}

// Rule 4: where neither doors nor size decide, the least changed pairing is taken. The earlier
// stages saw to that, except for the two sides of a door that may be the plan's own.
fn by_least_change(site: Site, reading: Reading, room: RoomId) -> Reading? {
  proved require reading.pairing.is_allowed(site)
  claim if result is some(trial) { trial.pairing.is_allowed(site) }

  pairing = reading.pairing
  own = try home_of(pairing, room)
  if not site.is_unpinned(room) { return none }

  // A part that keeps the plan's door, in a room that's explained, can't do better.
  if not own.has_door(site, room) and reading.explains(site, own.planned) { return none }

  part = Part(site, pairing, room)
  if not part.may_have_planned_door(site) { return none }

  var trials: List<Reading> = [copy reading]
  for home in other_homes(site, pairing, room) {
    invariant every trial in trials { trial.pairing.is_allowed(site) }

    if part.tie(site, home) == part.tie(site, own)
        and moved_in(site, pairing, part, home) is some(trial) {
      trials.push(trial)
    }
  }

  trial = try likeliest(site, trials)
  if trial.pairing == pairing { none } else { trial }
}

// Rule 5: one of a divided room's parts is an addition, if a moved wall then explains more. It's
// also one if the division has lost the walls that it needed.
fn by_moved_walls(site: Site, reading: Reading, planned: RoomId) -> Reading? {
  proved require reading.pairing.is_allowed(site)
  claim if result is some(trial) { trial.pairing.is_allowed(site) }

  :divided(a, b) = reading.pairing.built[planned] else return none
  var trials = List<Reading>()
  for room in [a, b] {
    invariant every trial in trials { trial.pairing.is_allowed(site) }

    if not site.is_unpinned(room) { continue }

    if not reading.bears_out(site, planned) {
      trials.push(Reading(site, placing.without_part(site, reading.pairing, room)))
    } else if as_addition(site, reading, room) is some(trial) {
      trials.push(trial)
    }
  }

  likeliest(site, trials)
}

// Takes a part for an addition, if a moved wall then explains more than the division does.
fn as_addition(site: Site, divided: Reading, room: RoomId) -> Reading? {
  proved require divided.pairing.is_allowed(site) and site.is_unpinned(room)
  claim if result is some(trial) { trial.pairing.is_allowed(site) }

  own = try home_of(divided.pairing, room)
  alone = placing.without_part(site, divided.pairing, room)
  for neighbor in site.plan.adjacent(own.planned) {
    var trials: List<Pairing> = [alone]
    if neighbor_divided(site, divided.pairing, room, own, neighbor) is some(built) {
      trials.push(alone.rebuilt(neighbor, built))
    }

    for pairing in trials {
      if not walls.could_have_moved(site, pairing, own.planned, neighbor) { continue }

      trial = Reading(site, pairing)
      if explains_more(site, trial, divided, own.planned) { return trial }
    }
  }

  none
}

// The neighbor's own part may have been called an addition for want of the very wall that rule 5
// looks for, so this gives it the likeliest addition. But rule 2 keeps a part in the room that it
// fills from behind the plan's door, whatever additions that door brings within a neighbor's reach.
fn neighbor_divided(
  site: Site,
  pairing: Pairing,
  room: RoomId,
  own: Home,
  neighbor: RoomId,
) -> Built? {
  claim if result is some(built) { site.allows(neighbor, built) }

  :whole(mate) = pairing.built[neighbor] else return none
  home = Home { planned: neighbor, mate }
  spare = try placing.spare_for(site, pairing, home)
  if fills(site, room, own) and doorways.passes_door_to(site, pairing, room, own) { return none }

  home.with_part(spare)
}

// This room has a moved wall, and nothing is left unexplained in it or across those walls. Some
// room is explained that wasn't before, and none has lost its explanation.
fn explains_more(site: Site, trial: Reading, before: Reading, planned: RoomId) -> Bool {
  own_walls = trial.moved.filter(wall => wall.flank(planned) is not none)
  (left, left_before) = (trial.unexplained_rooms(site), before.unexplained_rooms(site))
  not own_walls.is_empty()
    and left.size < left_before.size
    and left.all(room => left_before.has(room) and own_walls.all(wall => wall.flank(room) is none))
}

// Rule 6: a room keeps its part, unless another goes before it. This makes a room the part at a
// home, and is none if that rule or rule 5 is against it.
fn moved_in(site: Site, pairing: Pairing, part: Part, home: Home) -> Reading? {
  proved require pairing.is_allowed(site)
    and site.is_unpinned(part.room)
    and home.could_take(site, part.room)
  claim if result is some(trial) { trial.pairing.is_allowed(site) }

  holder = home_of(pairing, home.mate).map(shared => Part(site, pairing, shared.mate))
  if holder is some(held) and not part.goes_before(site, held, home) { return none }

  trial = try placing.given_to(site, pairing, part.room, home)
  if as_addition(site, trial, part.room) is not none { return none }

  pushed_out = holder else return trial
  if trial.pairing.planned_as[pushed_out.room] is not none { return trial }
  if rehoused(site, trial.pairing, pushed_out.room) is some(after) { return after }

  // A part that's tied to its room only becomes an addition for one that rule 1 sends there.
  is_sent_by_door = part.own is some(own) and not part.entered.has(own) and part.entered.has(home)
  if is_sent_by_door or not pushed_out.is_tied_to(site, home) { trial } else { none }
}

// Gives a room that was pushed out to an undivided room that it's tied to.
fn rehoused(site: Site, pairing: Pairing, room: RoomId) -> Reading? {
  proved require pairing.is_allowed(site)
  claim if result is some(trial) { trial.pairing.is_allowed(site) }

  if not site.is_unpinned(room) { return none }

  part = Part(site, pairing, room)
  homes = other_homes(site, pairing, room).filter(home => {
    pairing.built[home.planned] is :whole(_) and part.is_tied_to(site, home)
  })

  for home in part.strongest_first(site, homes) {
    trial = placing.given_to(site, pairing, room, home) else continue
    if as_addition(site, trial, room) is none { return trial }
  }

  none
}
