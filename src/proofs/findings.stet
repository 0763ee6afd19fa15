// Why each group of rooms makes a finding that has its walls' rooms and the right kind.
part of findings

proof fn only_walls_group_rooms(planned: [RoomId], own_walls: [MovedWall], moved: [MovedWall]) {
  require every wall in own_walls { planned.has(wall.before.room) }
  require every wall in moved {
    planned.has(wall.before.room) == planned.has(wall.after.room)
      and if planned.has(wall.before.room) { own_walls.has(wall) }
  }

  require every index, room in planned { not planned[..index].has(room) }
  require every room in planned {
    every other in planned {
      room == other or any wall in moved { wall.borders(room) }
    }
  }

  claim if planned.size == 0 { own_walls.is_empty() } else { planned.has(planned[0]) }
  claim if planned.size >= 2 { planned.has(planned[1]) and not own_walls.is_empty() }
}

proof fn fewer_walls_stay_consistent(own_walls: [MovedWall], moved: [MovedWall]) {
  require walls.are_consistent(moved) and every wall in own_walls { moved.has(wall) }
  claim walls.are_consistent(own_walls)
}

proof fn walls_bring_their_rooms(finding: Finding, moved: [MovedWall]) {
  require every wall in finding.walls { moved.has(wall) and finding.planned.has(wall.before.room) }
  require every wall in moved {
    finding.planned.has(wall.before.room) == finding.planned.has(wall.after.room)
      and if finding.planned.has(wall.before.room) { finding.walls.has(wall) }
  }

  require every room in finding.planned {
    every other in finding.planned {
      room == other or any wall in moved { wall.borders(room) }
    }
  }

  claim finding.has_its_walls_rooms()
}

// What the numbers of rooms say about a finding that has no moved wall.
spec fn suits_counts(site: Site, kind: Kind, planned: [RoomId], measured: [RoomId]) -> Bool {
  planned.size <= 1
    and measured.size <= planned.size + 1
    and kind is not :moved_wall
    and kind is not :removed_wall
    and (kind is :addition) == (planned.size == 0)
    and (kind is :missing) == (measured.size == 0)
    and (kind is :divided) == (measured.size == 2)
    and (kind is :as_approved) == is_one_room_of_planned_size(site, planned, measured)
}

proof fn counts_give_the_kind(site: Site, pairing: Pairing, finding: Finding) {
  require pairing.is_allowed(site) and follows_pairing(site, pairing, finding)
  require finding.walls.size > 0
    or if has_joined_room(site, finding.planned) {
      finding.kind is :removed_wall and finding.planned.size == 1
    } else {
      suits_counts(site, finding.kind, finding.planned, finding.measured)
    }

  claim has_its_kind(site, pairing, finding)

  parts = finding.measured
  prove if parts.size >= 1 { parts.has(parts[0]) }
  prove if parts.size >= 2 { parts.has(parts[1]) and parts[0] != parts[1] }
  if finding.walls.size == 0 and finding.planned is [planned] and not site.plan.is_joined(planned) {
    prove every room in 0..site.survey.rooms.size {
      pairing.built[planned].has(room) == parts.has(room)
    }

    match pairing.built[planned] {
      :missing => {}
      :whole(room) => {
        prove parts.has(room) and parts.size == 1 and parts[0] == room
      }
      :divided(a, b) => {
        prove a < site.survey.rooms.size and b < site.survey.rooms.size
      }
    }
  }
}
