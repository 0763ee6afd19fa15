// Sorts all the planned and measured rooms into findings.
import graph { UnionFind }
import ./layout { RoomId }
import ./pairing { Pairing }
import ./site { Site }
import ./sizing
import ./walls { MovedWall }

// In the order that a report gives them.
pub table Kind | title: Str {
  addition     | "Addition without a permit"
  divided      | "Divided room"
  moved_wall   | "Moved wall"
  resized      | "Resized room"
  missing      | "Missing room"
  as_approved  | "As approved"
}

// A room can have several moved walls, and then all the rooms beside those walls share a finding.
pub data Finding {
  kind: Kind,
  planned: List<RoomId>,
  measured: List<RoomId>,
  walls: List<MovedWall>,
}

pub fn Finding.is_departure(self) -> Bool { @kind is not :as_approved }

spec fn is_one_room_of_planned_size(site: Site, planned: [RoomId], measured: [RoomId]) -> Bool {
  planned.size == 1
    and measured.size == 1
    and site.plan.rooms.get(planned[0]) is some(room)
    and site.survey.rooms.get(measured[0]) is some(sides)
    and sizing.is_within(room, sides, site.tolerances.side)
}

pub spec fn is_sound(site: Site, pairing: Pairing, finding: Finding) -> Bool {
  (every wall in finding.walls { walls.is_borne_out(site, pairing, wall) })
    and (finding.kind is :moved_wall) == (finding.walls.size > 0)
    and (finding.kind is not :addition or finding.planned.size == 0)
    and (finding.kind is not :missing or finding.measured.size == 0)
    and (finding.kind is :as_approved)
      == (finding.walls.size == 0
        and is_one_room_of_planned_size(site, finding.planned, finding.measured))
}

// A measured room is in the same finding as the planned room that it's paired with.
pub spec fn follows_pairing(site: Site, pairing: Pairing, finding: Finding) -> Bool {
  every measured in 0..site.survey.rooms.size {
    if pairing.planned_as.get(measured) is some(some(planned)) {
      finding.planned.has(planned) == finding.measured.has(measured)
    }
  }
}

pub fn explain(site: Site, pairing: Pairing) -> List<Finding> {
  claim every room in 0..site.plan.rooms.size {
    result.count(finding => finding.planned.has(room)) == 1
  }

  claim every room in 0..site.survey.rooms.size {
    result.count(finding => finding.measured.has(room)) == 1
  }

  claim every finding in result { is_sound(site, pairing, finding) }
  claim every finding in result { follows_pairing(site, pairing, finding) }

  moved = walls.find_moved(site, pairing)
  groups = group_rooms(site, pairing, moved)
  var findings = List<Finding>()
  for group in 0..groups.count {
    invariant every room, own in groups.of_planned {
      findings.count(finding => finding.planned.has(room)) == Int(own < group)
    }

    invariant every room, own in groups.of_measured {
      findings.count(finding => finding.measured.has(room)) == Int(own < group)
    }

    planned = members(groups.of_planned, group)
    measured = members(groups.of_measured, group)
    if planned.is_empty() and measured.is_empty() { continue }

    own_walls = moved.filter(wall => planned.has(wall.before.room))
    kind = if own_walls.is_empty() { kind_of(site, planned, measured) } else { Kind.moved_wall }
    findings.push(Finding { kind, planned, measured, walls: own_walls })
  }

  findings
}

// Gives each room a number below `count`. Rooms with the same number belong to one finding.
data Groups { count: Int, of_planned: List<Int>, of_measured: List<Int> }

fn group_rooms(site: Site, pairing: Pairing, moved: [MovedWall]) -> Groups {
  claim result.of_planned.size == site.plan.rooms.size
  claim result.of_measured.size == site.survey.rooms.size
  claim every group in result.of_planned { 0 <= group < result.count }
  claim every group in result.of_measured { 0 <= group < result.count }
  claim every room, group in result.of_measured {
    if pairing.planned_as.get(room) is some(some(planned)) {
      result.of_planned.get(planned) == group
    }
  }

  var joined = UnionFind()
  for wall in moved { _ = joined.union(wall.before.room, wall.after.room) }
  of_planned = joined.labels(site.plan.rooms.size).map(label => Int(label))
  of_measured = List.filled_by(site.survey.rooms.size, room => {
    if pairing.planned_as[room] is some(planned) {
      of_planned[planned]
    } else {
      of_planned.size + room
    }
  })

  Groups { count: of_planned.size + of_measured.size, of_planned, of_measured }
}

fn members(groups: [Int], group: Int) -> List<RoomId> {
  claim every room, own in groups { result.has(room) == (own == group) }

  var rooms = List<RoomId>()
  for room, own in groups {
    if own == group { rooms.push(room) }
  }

  rooms
}

// Without a moved wall, a finding has at most one planned room.
fn kind_of(site: Site, planned: [RoomId], measured: [RoomId]) -> Kind {
  claim (result is :as_approved) == is_one_room_of_planned_size(site, planned, measured)
  claim result is not :moved_wall
  claim if result is :addition { planned.size == 0 }
  claim if result is :missing { measured.size == 0 }

  match (planned, measured) {
    ([], [_]) => :addition
    ([_], []) => :missing
    ([_], [_, _]) => :divided
    ([drawn], [found]) => {
      fits =
        sizing.has_planned_size(site.plan.rooms[drawn], site.survey.rooms[found], site.tolerances)
      if fits { :as_approved } else { :resized }
    }
    else => panic("only a moved wall joins planned rooms")
  }
}
