// Why a part follows its doors, if its own home is among those that it counts as opening into.
part of doorways

// The part is in the near home, though it must pass to the far one.
spec fn is_held_back(site: Site, pairing: Pairing, part: RoomId, near: Home, far: Home) -> Bool {
  pairing.covers(site)
    and home_of(pairing, part) == near
    and is_home(pairing, near)
    and is_home(pairing, far)
    and far.could_take(site, part)
    and not site.needs_walls(far.planned, far.with_part(part))
    and must_pass(site, pairing, part, near, far)
}

spec fn are_direct(site: Site, pairing: Pairing, part: RoomId, homes: [Home]) -> Bool {
  every home: Home {
    homes.has(home)
      == (is_home(pairing, home)
        and site.survey.layout.is_door(part, home.mate)
        and (home == home_of(pairing, part) or home.could_take(site, part)))
  }
}

spec fn is_home(pairing: Pairing, home: Home) -> Bool { pairing.owner(home.mate) == home.planned }

proof fn excused_doors_are_followed(site: Site, pairing: Pairing, part: RoomId, direct: [Home]) {
  require are_direct(site, pairing, part, direct)
  claim if pairing.covers(site)
      and home_of(pairing, part) is some(own)
      and (every near in direct {
        near != own
          and (site.needs_walls(near.planned, near.with_part(part))
            or may_pass(site, pairing, part, near, own))
      }) {
    follows_doors(site, pairing, part)
  }

  prove every mate, owner in pairing.planned_as {
    if owner is some(planned)
        and site.survey.layout.is_door(part, mate)
        and Home { planned, mate }.could_take(site, part) {
      direct.has(Home { planned, mate })
    }
  }
}

proof fn a_door_holds_unless_outranked(site: Site, pairing: Pairing, part: RoomId, direct: [Home]) {
  require are_direct(site, pairing, part, direct)
  claim if pairing.covers(site)
      and home_of(pairing, part) is some(own)
      and direct.has(own)
      and ((any home in direct { home != own })
        or every far: Home { not is_held_back(site, pairing, part, own, far) }) {
    follows_doors(site, pairing, part)
  }

  own = home_of(pairing, part) else return
  prove is_home(pairing, own)
  if any home in direct { home != own } {
    prove has_second_home(site, pairing, part, own)
  } else if every far: Home { not is_held_back(site, pairing, part, own, far) } {
    prove every mate, owner in pairing.planned_as {
      if owner is some(planned) {
        not is_held_back(site, pairing, part, own, Home { planned, mate })
      }
    }
  }
}
