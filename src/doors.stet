// Compares the doors, once the rooms have been paired.
import ./joined_plan { DrawnId }
import ./layout { RoomId }
import ./pairing { Pairing }
import ./site { Site }

pub type DoorChange =
  | moved_entrance
  | added(RoomId, RoomId)  // Between two measured rooms.
  | removed(DrawnId, DrawnId)

// The inspector found this door. It leads into an addition, or joins two planned rooms that the
// plan doesn't join.
spec fn is_added(site: Site, pairing: Pairing, from: RoomId, to: RoomId) -> Bool {
  site.survey.layout.is_door(from, to) and match (pairing.owner(from), pairing.owner(to)) {
    (some(a), some(b)) => a != b and not site.plan.layout.is_door(a, b)
    else => true
  }
}

// The plan has this door, and both of its rooms were found and aren't joined, but no door joins any
// of their parts.
spec fn is_removed(site: Site, pairing: Pairing, from: DrawnId, to: DrawnId) -> Bool {
  near = site.plan.room_of.get(from) else return false
  far = site.plan.room_of.get(to) else return false
  a = pairing.built.get(near) else return false
  b = pairing.built.get(far) else return false
  site.plan.drawn.layout.is_door(from, to)
    and near != far
    and a is not :missing
    and b is not :missing
    and not a.any(first => b.any(second => site.survey.layout.is_door(first, second)))
}

// A door is named with its lower room first.
pub spec fn is_real(site: Site, pairing: Pairing, change: DoorChange) -> Bool {
  match change {
    :moved_entrance => pairing.owner(site.survey.layout.entrance) != site.plan.layout.entrance
    :added(from, to) => from < to and is_added(site, pairing, from, to)
    :removed(from, to) => from < to and is_removed(site, pairing, from, to)
  }
}

pub spec fn are_the_changes(site: Site, pairing: Pairing, listed: [DoorChange]) -> Bool {
  (every change in listed { is_real(site, pairing, change) })
    and (every change: DoorChange {
      if is_real(site, pairing, change) { listed.has(change) }
    })
}

// A door in a new partition or a removed wall, and the doors of a missing room, are left out, since
// those rooms' findings cover them.
pub fn changes(site: Site, pairing: Pairing) -> List<DoorChange> {
  claim are_the_changes(site, pairing, result)

  var found = List<DoorChange>()
  if pairing.planned_as[site.survey.layout.entrance] != site.plan.layout.entrance {
    found.push(:moved_entrance)
  }

  noted = site.survey.layout.doors()
  for index, (from, to) in noted {
    invariant if is_real(site, pairing, :moved_entrance) { found.has(:moved_entrance) }
    invariant every door in noted[..index] {
      if is_added(site, pairing, door.0, door.1) { found.has(:added(door.0, door.1)) }
    }

    is_expected = pairing.planned_as[from] is some(a)
      and pairing.planned_as[to] is some(b)
      and (a == b or site.plan.layout.has_door(a, b))
    if not is_expected { found.push(:added(from, to)) }
  }

  drawn = site.plan.drawn.layout.doors()
  for index, (from, to) in drawn {
    invariant if is_real(site, pairing, :moved_entrance) { found.has(:moved_entrance) }
    invariant every door in noted {
      if is_added(site, pairing, door.0, door.1) { found.has(:added(door.0, door.1)) }
    }

    invariant every door in drawn[..index] {
      if is_removed(site, pairing, door.0, door.1) { found.has(:removed(door.0, door.1)) }
    }

    (near, far) = (site.plan.room_of[from], site.plan.room_of[to])
    (a, b) = (pairing.built[near], pairing.built[far])
    if near != far and a is not :missing and b is not :missing and not site.connects(a, b) {
      found.push(:removed(from, to))
    }
  }

  // The prover finds these by itself, but only with its longer search.
  prove every change in found { is_real(site, pairing, change) }
  prove every from: DrawnId, to: DrawnId {
    if from < to and is_removed(site, pairing, from, to) { found.has(:removed(from, to)) }
  } by {
    prove drawn.has((from, to))
  }

  found
}
