// Which measured rooms stand for which planned ones. No measured room can stand for two, so rooms
// that were knocked together count as one planned room.
import ./layout { RoomId }
import ./site { Built, Site }

pub type Pairing {
  pub readonly built: List<Built>,         // By planned room.
  pub readonly planned_as: List<RoomId?>,  // By measured room. It's none for an addition.
}
  claim every planned, built in @built {
    every measured, owner in @planned_as { built.has(measured) == (owner == planned) }
  }
  claim every built in @built { not built.any(measured => measured >= @planned_as.size) }
  claim every owner in @planned_as {
    if owner is some(planned) { planned < @built.size }
  }

// At first every planned room is missing, and every measured room is an addition.
pub fn Pairing.new(site: Site) -> Pairing {
  Pairing {
    built: List.filled(site.plan.rooms.size, Built.missing),
    planned_as: List.filled(site.survey.rooms.size, none),
  }
}

pub spec fn Pairing.covers(self, site: Site) -> Bool {
  @built.size == site.plan.rooms.size and @planned_as.size == site.survey.rooms.size
}

pub spec fn Pairing.owner(self, measured: RoomId) -> RoomId? { @planned_as.get(measured) else none }

pub spec fn Pairing.is_allowed(self, site: Site) -> Bool {
  @covers(site) and every planned, built in @built { site.allows(planned, built) }
}

pub spec fn Pairing.is_undivided(self) -> Bool {
  every built in @built { built is not :divided(_, _) }
}

pub fn Pairing.is_free(self, built: Built) -> Bool {
  not built.any(measured => @planned_as[measured] is not none)
}

pub fn Pairing.pair(edit self, planned: RoomId, built: Built) {
  require @built[planned] is :missing and @is_free(built)

  @built[planned] = built
  mark(edit @planned_as, built, planned)
}

// Takes a planned room for other measured rooms, which have to be its own or additions.
pub fn Pairing.rebuilt(self, planned: RoomId, instead: Built) -> Pairing {
  claim result.planned_as.size == @planned_as.size and result.built.size == @built.size
  claim every room, built in result.built {
    built == if room == planned { instead } else { @built[room] }
  }

  var built = copy @built, planned_as = copy @planned_as
  mark(edit planned_as, built[planned], none)
  built[planned] = :missing
  var pairing = Pairing { built, planned_as }
  pairing.pair(planned, instead)
  pairing
}

// Has two planned rooms trade what they were built as.
pub fn Pairing.exchanged(self, a: RoomId, b: RoomId) -> Pairing {
  var built = @built, planned_as = @planned_as
  built.swap(a, b)
  mark(edit planned_as, built[a], a)
  mark(edit planned_as, built[b], b)
  Pairing { built, planned_as }
}

fn mark(edit planned_as: List<RoomId?>, built: Built, planned: RoomId?) {
  match built {
    :missing => {}
    :whole(measured) => planned_as[measured] = planned
    :divided(a, b) => {
      planned_as[a] = planned
      planned_as[b] = planned
    }
  }
}
