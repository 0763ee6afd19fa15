// Which rooms a part counts as opening into, for rules 1 and 2 of README.md's "Parts and
// additions". A door usually says whose part a room is. But if the plan's door between two rooms
// wasn't found, a part's door to one of them may be that door.
part proofs/doorways

import ./homes { Home, fills, home_of, size_favors }
import ./layout { RoomId }
import ./pairing { Pairing }
import ./placing { could_be_part }
import ./site { Site }

// This covers each other room that could take a part by size alone. If the part opens into that
// room and not its own, it may pass that door. If it opens into just its own, nothing says
// that it must pass to the other.
pub spec fn follows_doors(site: Site, pairing: Pairing, part: RoomId) -> Bool {
  opaque
  own = home_of(pairing, part) else return true
  if not site.is_unpinned(part) { return true }

  found = site.survey.layout
  every mate, owner in pairing.planned_as {
    if owner is some(planned) and planned != own.planned {
      other = Home { planned, mate }
      if other.could_take(site, part) and not site.needs_walls(planned, other.with_part(part)) {
        if found.is_door(part, own.mate) {
          not must_pass(site, pairing, part, own, other)
            or has_second_home(site, pairing, part, own)
        } else {
          not found.is_door(part, mate) or may_pass(site, pairing, part, other, own)
        }
      }
    }
  }
}

// The part's door to the near home may be the plan's own. Size favors the far one, or else favors
// neither and the part opens into a third room.
spec fn may_pass(site: Site, pairing: Pairing, part: RoomId, near: Home, far: Home) -> Bool {
  opaque
  found = site.survey.layout
  has_third_room = any room, owner in pairing.planned_as {
    found.is_door(part, room)
      and owner is some(third)
      and third != near.planned
      and third != far.planned
  }

  (fills_near, fills_far) = (fills(site, part, near), fills(site, part, far))
  site.plan.layout.is_door(near.planned, far.planned)
    and lacks_the_door(site, pairing, near, far)
    and if fills_near == fills_far { has_third_room } else { fills_far }
}

// No door leads from the near room to the far home, unless it's from a part that could be on either
// side of it too.
spec fn lacks_the_door(site: Site, pairing: Pairing, near: Home, far: Home) -> Bool {
  opaque
  found = site.survey.layout
  every room, owner in pairing.planned_as {
    if owner == near.planned and found.is_door(room, far.mate) {
      room != near.mate and not found.is_door(room, near.mate) and far.could_take(site, room)
    }
  }
}

// The plan has a door between the two rooms, and the survey has none. The part would bring just the
// far one to its planned size, and no part of that room does.
spec fn must_pass(site: Site, pairing: Pairing, part: RoomId, near: Home, far: Home) -> Bool {
  opaque
  found = site.survey.layout
  site.plan.layout.is_door(near.planned, far.planned)
    and fills(site, part, far)
    and not fills(site, part, near)
    and every room, owner in pairing.planned_as {
      if owner == far.planned {
        not found.is_door(near.mate, room)
          and not found.is_door(part, room)
          and (room == far.mate or not fills(site, room, far))
      }
    }
}

// The part also opens into some other room that could take it.
spec fn has_second_home(site: Site, pairing: Pairing, part: RoomId, own: Home) -> Bool {
  any mate, owner in pairing.planned_as {
    owner is some(planned)
      and mate != own.mate
      and site.survey.layout.is_door(part, mate)
      and Home { planned, mate }.could_take(site, part)
  }
}

// Lists the homes that a room has a door to, and is in or could be in.
fn homes_with_door(site: Site, pairing: Pairing, part: RoomId) -> List<Home> {
  claim are_direct(site, pairing, part, result)

  own = home_of(pairing, part)
  site.survey.layout.neighbors[part].filter_map(mate => {
    home = Home { planned: try pairing.planned_as[mate], mate }
    if home == own or home.could_take(site, part) { home } else { none }
  })
}

// A part has no door to its own home, and none of the doors that it has keeps it from there.
pub fn all_give_way(site: Site, pairing: Pairing, part: RoomId, own: Home) -> Bool {
  proved require pairing.covers(site) and home_of(pairing, part) == own
  claim if result { follows_doors(site, pairing, part) }

  direct = homes_with_door(site, pairing, part)
  proof excused_doors_are_followed(site, pairing, part, direct)
  direct.all(near => gives_way(site, pairing, part, near, own))
}

// Lists the homes that a room counts as opening into. A door that may be the plan's own counts for
// the room beyond it too, and for that room alone if size favors it.
pub fn entered_homes(site: Site, pairing: Pairing, part: RoomId) -> List<Home> {
  claim if pairing.covers(site)
      and home_of(pairing, part) is some(own)
      and (result.has(own)
        or every home in result { not could_be_part(site, pairing, part, home) }) {
    follows_doors(site, pairing, part)
  }

  direct = homes_with_door(site, pairing, part)
  beyond = homes_beyond(site, pairing, part, direct)
  proof excused_doors_are_followed(site, pairing, part, direct)
  proof a_door_holds_unless_outranked(site, pairing, part, direct)
  is_size_first = beyond.any(home => fills(site, part, home))
  prove if home_of(pairing, part) is some(own)
      and (every home in direct { home == own })
      and direct.has(own) {
    every far: Home {
      if is_held_back(site, pairing, part, own, far) {
        beyond.has(far) and is_size_first and not fills(site, part, own)
      }
    }
  }

  entered = (direct[..] + beyond[..]).filter(home => not is_size_first or fills(site, part, home))
  prove every home: Home {
    entered.has(home)
      == ((direct.has(home) or beyond.has(home)) and (not is_size_first or fills(site, part, home)))
  }

  prove if is_size_first {
    any home in entered { could_be_part(site, pairing, part, home) }
  }

  entered
}

// A part counts as opening into this home, though it has no door to it.
pub fn passes_door_to(site: Site, pairing: Pairing, part: RoomId, home: Home) -> Bool {
  not home.has_door(site, part) and entered_homes(site, pairing, part).has(home)
}

// Lists the homes that a room has no door to, but that each of its direct homes gives way to. Only
// a home that it could be a part at counts, and that's slow to find out.
fn homes_beyond(site: Site, pairing: Pairing, part: RoomId, direct: [Home]) -> List<Home> {
  proved require every home in direct { is_home(pairing, home) }
  claim every far in result { could_be_part(site, pairing, part, far) }
  claim if home_of(pairing, part) is some(own) and pairing.covers(site) and result.has(own) {
    every near in direct {
      near != own
        and (site.needs_walls(near.planned, near.with_part(part))
          or may_pass(site, pairing, part, near, own))
    }
  }

  claim if home_of(pairing, part) is some(own)
      and (every home in direct { home == own })
      and direct.has(own) {
    every far: Home {
      if is_held_back(site, pairing, part, own, far) { result.has(far) }
    }
  }

  homes_next_to(site, pairing, direct).filter(far => {
    direct.any(
      near => gives_way(site, pairing, part, near, far) and could_be_part(site, pairing, part, near)
    )
      and direct.all(
        near => gives_way(site, pairing, part, near, far)
          or not could_be_part(site, pairing, part, near)
      )
      and could_be_part(site, pairing, part, far)
  })
}

// Lists the homes that the plan's doors lead to from these.
fn homes_next_to(site: Site, pairing: Pairing, homes: [Home]) -> List<Home> {
  claim every near in homes {
    every far: Home {
      if is_home(pairing, far) and site.plan.layout.is_door(near.planned, far.planned) {
        result.has(far)
      }
    }
  }

  next = homes.flat_map(near => site.plan.layout.neighbors[near.planned])
  var found = List<Home>()
  for index, planned in next {
    invariant every far: Home {
      if is_home(pairing, far) and next[..index].has(far.planned) { found.has(far) }
    }

    found += pairing.built[planned].rooms().map(mate => Home { planned, mate })
  }

  found
}

// A room's door to the near home doesn't keep it from the far one. The door may be the plan's own,
// and size favors the far home, or favors neither and the room opens into a third.
fn gives_way(site: Site, pairing: Pairing, part: RoomId, near: Home, far: Home) -> Bool {
  claim if result { site.plan.layout.is_door(near.planned, far.planned) }
  claim if result
      and is_home(pairing, near)
      and home_of(pairing, part) == far
      and pairing.covers(site) {
    may_pass(site, pairing, part, near, far)
  }

  claim if is_held_back(site, pairing, part, near, far) { result }

  if not site.plan.layout.has_door(near.planned, far.planned)
      or not far.could_take(site, part)
      or size_favors(site, part, near, far)
      or has_other_door(site, pairing, part, near, far) {
    return false
  }

  // Size gives it no claim on a home that another part fills already.
  if size_favors(site, part, far, near) {
    prove if is_held_back(site, pairing, part, near, far) {
      every room in pairing.built[far.planned].rooms() {
        pairing.planned_as[room] == far.planned and (room == far.mate or not fills(site, room, far))
      }
    }

    return not pairing.built[far.planned].any(room => {
      room != part and room != far.mate and fills(site, room, far)
    })
  }

  site.survey.layout.neighbors[part].any(room => {
    pairing.planned_as[room] is some(third) and third != near.planned and third != far.planned
  })
}

// The survey has a door between the two rooms, apart from this part's way into the near one.
fn has_other_door(site: Site, pairing: Pairing, part: RoomId, near: Home, far: Home) -> Bool {
  claim if is_held_back(site, pairing, part, near, far) { not result }
  claim if not result
      and is_home(pairing, near)
      and home_of(pairing, part) == far
      and near.planned != far.planned
      and far.mate != part {
    lacks_the_door(site, pairing, near, far)
  }

  found = site.survey.layout
  (near_rooms, far_rooms) = (pairing.built[near.planned], pairing.built[far.planned])

  // Doors into two parts that open onto each other count as one way in.
  if far_rooms.any(room => found.has_door(part, room))
      or near_rooms.any(
        room => room != near.mate and found.has_door(part, room) and not near.has_door(site, room)
      ) {
    return true
  }

  // If size would put one of two parts across its door, either door may be the plan's.
  is_favored = size_favors(site, part, far, near)
  near_rooms.any(
    a => a != part and far_rooms.any(b => {
      b != part
        and found.has_door(a, b)
        and not is_in_doubt(site, pairing, a, near, far, is_favored)
        and not is_in_doubt(site, pairing, b, far, near, is_favored)
    })
  )
}

// A room's second part opens only into another room, and could be a part of that one too.
fn is_in_doubt(
  site: Site,
  pairing: Pairing,
  second: RoomId,
  own: Home,
  other: Home,
  has_favored_rival: Bool,
) -> Bool {
  claim if result {
    second != own.mate
      and not site.survey.layout.is_door(second, own.mate)
      and other.could_take(site, second)
  }

  second != own.mate
    and other.has_door(site, second)
    and not own.has_door(site, second)
    and (has_favored_rival or size_favors(site, second, own, other))
    and other.could_take(site, second)
    and could_be_part(site, pairing, second, other)
}
