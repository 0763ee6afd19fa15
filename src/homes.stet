// Where a measured room is a part, and where else it could be one.
import ./costs
import ./layout { RoomId }
import ./pairing { Pairing }
import ./site { Built, Site }

// A planned room, and the measured room that a part would share it with.
pub data Home { planned: RoomId, mate: RoomId }

pub fn Home.with_part(self, part: RoomId) -> Built { :divided(min(@mate, part), max(@mate, part)) }

pub fn Home.has_door(self, site: Site, part: RoomId) -> Bool {
  site.survey.layout.has_door(part, @mate)
}

// Sizes and pins allow it, though it may still need moved walls.
pub fn Home.could_take(self, site: Site, part: RoomId) -> Bool {
  claim if result { site.allows(@planned, @with_part(part)) }

  built = @with_part(part)
  costs.of_room(site, @planned, built) is not none
    and (not site.needs_walls(@planned, built) or costs.are_near(site, @mate, part))
}

// It's none for an addition and for an undivided room.
pub fn home_of(pairing: Pairing, part: RoomId) -> Home? {
  planned = try pairing.planned_as[part]
  :divided(a, b) = pairing.built[planned] else return none
  Home { planned, mate: if a == part { b } else { a } }
}

// It's an addition or a part of a divided room, and it isn't pinned there.
pub fn could_leave(site: Site, pairing: Pairing, part: RoomId) -> Bool {
  site.is_unpinned(part)
    and (pairing.planned_as[part] is none or home_of(pairing, part) is not none)
}

// Lists the other rooms that could take this one as a part, if need be in place of their own.
pub fn other_homes(site: Site, pairing: Pairing, part: RoomId) -> List<Home> {
  claim every home in result { home.could_take(site, part) }
  claim every mate, owner in pairing.planned_as {
    if owner is some(planned) and owner != pairing.owner(part) {
      home = Home { planned, mate }
      result.has(home) or not home.could_take(site, part)
    }
  }

  owner = pairing.planned_as[part]
  site.survey.layout.rooms().filter_map(mate => {
    home = Home { planned: try pairing.planned_as[mate], mate }
    if home.planned != owner and home.could_take(site, part) { home } else { none }
  })
}

// The part brings this home's room to its planned size.
pub fn fills(site: Site, part: RoomId, home: Home) -> Bool {
  site.simplest_overlay(home.planned, home.with_part(part))?.changed_sides(site.tolerances) == 0
}

pub fn size_favors(site: Site, part: RoomId, home: Home, other: Home) -> Bool {
  fills(site, part, home) and not fills(site, part, other)
}
