// Sorts all the planned and measured rooms into findings.
part proofs/findings

import graph { UnionFind }
import ./layout { RoomId }
import ./pairing { Pairing }
import ./site { Site }
import ./sizing
import ./walls { MovedWall }

// In the order that a report gives them.
pub table Kind | title: Str {
  removed_wall | "Removed wall"
  addition     | "Addition without a permit"
  divided      | "Divided room"
  moved_wall   | "Moved wall"
  resized      | "Resized room"
  missing      | "Missing room"
  as_approved  | "As approved"
}

// A room can have several moved walls, and then all the rooms beside those walls share a finding.
pub data Finding {
  kind: Kind,
  planned: List<RoomId>,
  measured: List<RoomId>,
  walls: List<MovedWall>,
}

pub fn Finding.is_departure(self) -> Bool { @kind is not :as_approved }

spec fn is_one_room_of_planned_size(site: Site, planned: [RoomId], measured: [RoomId]) -> Bool {
  planned.size == 1
    and measured.size == 1
    and site.plan.rooms.get(planned[0]) is some(room)
    and site.survey.rooms.get(measured[0]) is some(sides)
    and sizing.is_within(room, sides, site.tolerances.side)
}

spec fn has_joined_room(site: Site, planned: [RoomId]) -> Bool {
  any room in planned { site.plan.is_joined(room) }
}

pub spec fn is_sound(site: Site, pairing: Pairing, finding: Finding) -> Bool {
  (every wall in finding.walls { walls.is_borne_out(site, pairing, wall) })
    and (finding.kind is :removed_wall) == has_joined_room(site, finding.planned)
    and (finding.kind is :removed_wall or (finding.kind is :moved_wall) == (finding.walls.size > 0))
    and (finding.kind is not :addition or finding.planned.size == 0)
    and (finding.kind is not :missing or finding.measured.size == 0)
    and (finding.kind is :as_approved)
      == (finding.walls.size == 0
        and not has_joined_room(site, finding.planned)
        and is_one_room_of_planned_size(site, finding.planned, finding.measured))
}

// A measured room is in the same finding as the planned room that it's paired with. If it's paired
// with none, it's an addition. So the report, which prints from the pairing, prints just these.
pub spec fn follows_pairing(site: Site, pairing: Pairing, finding: Finding) -> Bool {
  layout.are_rooms(finding.planned, site.plan.rooms.size)
    and layout.are_rooms(finding.measured, site.survey.rooms.size)
    and every measured in 0..site.survey.rooms.size {
      match pairing.owner(measured) {
        some(planned) => finding.planned.has(planned) == finding.measured.has(measured)
        none => if finding.measured.has(measured) { finding.kind is :addition }
      }
    }
}

// Without a moved wall, a finding is about one room, and its kind says what became of that room.
pub spec fn has_its_kind(site: Site, pairing: Pairing, finding: Finding) -> Bool {
  if finding.walls.size > 0 { return true }

  match (finding.planned, finding.measured) {
    ([], [measured]) => finding.kind is :addition and pairing.owner(measured) is none
    ([planned], _) if site.plan.is_joined(planned) => finding.kind is :removed_wall
    ([planned], _) => match pairing.built.get(planned) {
      some(:missing) => finding.kind is :missing
      some(:divided(_, _)) => finding.kind is :divided
      some(:whole(measured)) => if site.has_size_of(planned, measured) {
        finding.kind is :as_approved
      } else {
        finding.kind is :resized
      }
      none => false
    }
    else => false
  }
}

// A moved wall's two rooms are in its finding, and no room is there without a wall of its own.
pub spec fn Finding.has_its_walls_rooms(self) -> Bool {
  (every wall in @walls {
    @planned.has(wall.before.room) and @planned.has(wall.after.room)
  })
    and (@walls.is_empty() or every room in @planned {
      any wall in @walls { wall.borders(room) }
    })
}

pub spec fn misses_no_wall(site: Site, pairing: Pairing, findings: [Finding]) -> Bool {
  every wall: MovedWall {
    if walls.is_evident(site, pairing, wall) {
      any finding in findings {
        any found in finding.walls { found.accounts_for(wall) }
      }
    }
  }
}

pub fn explain(site: Site, pairing: Pairing) -> List<Finding> {
  proved require pairing.is_allowed(site)
  claim every room in 0..site.plan.rooms.size {
    result.count(finding => finding.planned.has(room)) == 1
  }

  claim every room in 0..site.survey.rooms.size {
    result.count(finding => finding.measured.has(room)) == 1
  }

  claim every finding in result { is_sound(site, pairing, finding) }
  claim every finding in result { follows_pairing(site, pairing, finding) }
  claim every finding in result { has_its_kind(site, pairing, finding) }
  claim every finding in result { finding.has_its_walls_rooms() }
  claim misses_no_wall(site, pairing, result)
  claim every finding in result { walls.are_consistent(finding.walls) }

  moved = walls.find_moved(site, pairing)
  groups = group_rooms(site, pairing, moved)
  var findings = List<Finding>()
  for group in 0..groups.count {
    invariant every room, own in groups.of_planned {
      findings.count(finding => finding.planned.has(room)) == Int(own < group)
    }

    invariant every room, own in groups.of_measured {
      findings.count(finding => finding.measured.has(room)) == Int(own < group)
    }

    invariant every wall in moved {
      if groups.of_planned[wall.before.room] < group {
        any finding in findings { finding.walls.has(wall) }
      }
    }

    planned = layout.members(groups.of_planned, group)
    measured = layout.members(groups.of_measured, group)
    if planned.is_empty() and measured.is_empty() { continue }

    own_walls = moved.filter(wall => planned.has(wall.before.room))
    proof only_walls_group_rooms(planned, own_walls, moved)
    kind = kind_of(site, planned, measured, own_walls)
    finding = Finding { kind, planned, measured, walls: own_walls }
    proof counts_give_the_kind(site, pairing, finding)
    proof walls_bring_their_rooms(finding, moved)
    proof fewer_walls_stay_consistent(finding.walls, moved)
    findings.push(finding)
  }

  findings
}

// Gives each room a number below `count`. Rooms with the same number belong to one finding.
data Groups { count: Int, of_planned: List<Size>, of_measured: List<Size> }

fn group_rooms(site: Site, pairing: Pairing, moved: [MovedWall]) -> Groups {
  proved require every wall in moved {
    wall.before.room < site.plan.rooms.size and wall.after.room < site.plan.rooms.size
  }

  claim result.of_planned.size == site.plan.rooms.size
  claim result.of_measured.size == site.survey.rooms.size
  claim every group in result.of_planned { 0 <= group < result.of_planned.size <= result.count }
  claim every group in result.of_measured { 0 <= group < result.count }
  claim every room, group in result.of_measured {
    match pairing.owner(room) {
      some(planned) => result.of_planned.get(planned) == group
      none => group == result.of_planned.size + room
    }
  }

  claim every wall in moved {
    result.of_planned[wall.before.room] == result.of_planned[wall.after.room]
  }

  claim every room, group in result.of_planned {
    every other, own in result.of_planned {
      if room != other and group == own {
        any wall in moved { wall.borders(room) }
      }
    }
  }

  var joined = UnionFind()
  for wall in moved {
    invariant every room: RoomId, other: RoomId {
      if room != other and joined.smallest_in_set(room) == joined.smallest_in_set(other) {
        any done in moved { done.borders(room) }
      }
    }

    _ = joined.union(wall.before.room, wall.after.room)
  }

  of_planned = joined.labels(site.plan.rooms.size)
  of_measured: List<Size> = List.filled_by(site.survey.rooms.size, room => {
    if pairing.planned_as[room] is some(planned) {
      of_planned[planned]
    } else {
      of_planned.size + room
    }
  })

  Groups { count: of_planned.size + of_measured.size, of_planned, of_measured }
}

// Without a moved wall, a finding has at most one planned room.
fn kind_of(site: Site, planned: [RoomId], measured: [RoomId], moved: [MovedWall]) -> Kind {
  claim if has_joined_room(site, planned) {
    result is :removed_wall
  } else if moved.is_empty() {
    suits_counts(site, result, planned, measured)
  } else {
    result is :moved_wall
  }

  if planned.any(room => site.plan.is_joined(room)) { return :removed_wall }
  if not moved.is_empty() { return :moved_wall }

  match (planned, measured) {
    ([], [_]) => :addition
    ([_], []) => :missing
    ([_], [_, _]) => :divided
    ([drawn], [found]) => {
      fits =
        sizing.has_planned_size(site.plan.rooms[drawn], site.survey.rooms[found], site.tolerances)
      if fits { :as_approved } else { :resized }
    }
    else => panic("only a moved wall puts two planned rooms in one finding")
  }
}
