// Decides which departures affect a bearing wall, and so need an engineer.
part proofs/structure

import ./bearing { BearingWall }
import ./findings { Finding }
import ./joined_plan { DrawnId }
import ./layout { RoomId }
import ./lengths { Allowance, Length }
import ./pairing { Pairing }
import ./plan { Axis }
import ./site { Site }
import ./sizing { Change, Overlay }
import ./survey { Sides }
import ./walls { Flank, MovedWall }

// The house as it was paired with its plan, and the plan's bearing walls.
pub data Building { site: read Site, pairing: read Pairing, bearing_walls: [BearingWall] }

pub fn Building.is_bearing(self, a: DrawnId, b: DrawnId) -> Bool {
  @bearing_walls.any(wall => wall.is_between(a, b))
}

// What a finding has to say about a bearing wall.
pub type Effect = removed | moved | resized(List<Resize>)

// One of a bearing wall's two rooms is out of tolerance in the side that runs up to that wall. It
// isn't certain if the room's other side could just as well be the one that changed.
pub data Resize { room: DrawnId, change: Change, is_certain: Bool }

pub spec fn Building.affects(self, finding: Finding, wall: BearingWall) -> Bool {
  before = @site.plan.room_of.get(wall.before) else return false
  after = @site.plan.room_of.get(wall.after) else return false
  if not finding.planned.has(before) and not finding.planned.has(after) { return false }

  before == after
    or has_moved_between(finding, before, after, wall.axis)
    or (@is_resized(finding, before, wall.axis) and not has_moved_start(finding, before, wall.axis))
    or (@is_resized(finding, after, wall.axis) and not has_moved_end(finding, after, wall.axis))
}

pub spec fn has_moved_between(finding: Finding, before: RoomId, after: RoomId, axis: Axis) -> Bool {
  any moved in finding.walls {
    moved.axis == axis and moved.before.room == before and moved.after.room == after
  }
}

// The finding has a moved wall at this room's west or south end.
pub spec fn has_moved_start(finding: Finding, room: RoomId, axis: Axis) -> Bool {
  any moved in finding.walls { moved.axis == axis and moved.after.room == room }
}

// The same at its east or north end.
pub spec fn has_moved_end(finding: Finding, room: RoomId, axis: Axis) -> Bool {
  any moved in finding.walls { moved.axis == axis and moved.before.room == room }
}

spec fn Building.is_resized(self, finding: Finding, room: RoomId, axis: Axis) -> Bool {
  finding.planned.has(room) and any overlay: Overlay {
    @may_lie(finding.walls, Flank { room, overlay })
      and overlay.along(axis).exceeds(@site.tolerances)
  }
}

// A room lies as its moved walls need it to. With none, it may lie in any way that changes the
// fewest sides.
spec fn Building.may_lie(self, moved: [MovedWall], flank: Flank) -> Bool {
  if any wall in moved { wall.borders(flank.room) } {
    return any wall in moved { wall.flank(flank.room) == flank }
  }

  if flank.room >= @site.plan.rooms.size { return false }

  built = @pairing.built.get(flank.room) else return false
  overlays = @site.overlays(flank.room, built)
  overlays.has(flank.overlay) and every other in overlays {
    (flank.overlay.needs_walls, flank.overlay.changed_sides(@site.tolerances))
      <= (other.needs_walls, other.changed_sides(@site.tolerances))
  }
}

pub fn Building.effect_on(self, finding: Finding, wall: BearingWall) -> Effect? {
  claim (result is not none) == @affects(finding, wall)

  (before, after) = (@site.plan.room_of[wall.before], @site.plan.room_of[wall.after])
  if not finding.planned.has(before) and not finding.planned.has(after) { return none }
  if before == after { return :removed }

  parallel = finding.walls.filter(moved => moved.axis == wall.axis)
  if parallel.any(moved => moved.before.room == before and moved.after.room == after) {
    return :moved
  }

  // Only a moved wall at a room's other end explains it, and not one that's in line with this wall.
  var suspects = List<DrawnId>()
  if not parallel.any(moved => moved.after.room == before) { suspects.push(wall.before) }
  if not parallel.any(moved => moved.before.room == after) { suspects.push(wall.after) }

  resizes = suspects.filter_map(room => @resize_of(finding, room, wall.axis))
  if resizes.is_empty() { none } else { :resized(resizes) }
}

fn Building.resize_of(self, finding: Finding, room: DrawnId, axis: Axis) -> Resize? {
  claim (result is not none) == @is_resized(finding, @site.plan.room_of[room], axis)

  planned = @site.plan.room_of[room]
  if not finding.planned.has(planned) { return none }

  changes = @ways_to_lie(finding.walls, planned).map(overlay => overlay.along(axis))
  change = try changes.first_where(change => change.exceeds(@site.tolerances))
  Resize { room, change, is_certain: changes.all(other => other.exceeds(@site.tolerances)) }
}

// The first way is the one that the report describes. Unless a moved wall settles it, any way that
// changes no more sides is as likely, since nothing says which side of a square room grew.
fn Building.ways_to_lie(self, moved: [MovedWall], room: RoomId) -> List<Overlay> {
  claim every overlay: Overlay {
    result.has(overlay) == @may_lie(moved, Flank { room, overlay })
  }

  flanks = moved.filter_map(wall => wall.flank(room))
  if not flanks.is_empty() { return flanks.map(flank => flank.overlay) }

  reported = @site.simplest_overlay(room, @pairing.built[room]) else return []
  [reported] + @site.overlays(room, @pairing.built[room]).filter(other => {
    other.needs_walls == reported.needs_walls
      and other.changed_sides(@site.tolerances) == reported.changed_sides(@site.tolerances)
  })
}

// Each of the wall's rooms is, includes or is a part of one of these two measured rooms.
pub spec fn Building.lies_between(self, wall: BearingWall, a: RoomId, b: RoomId) -> Bool {
  (@stands_for(a, wall.before) and @stands_for(b, wall.after))
    or (@stands_for(b, wall.before) and @stands_for(a, wall.after))
}

spec fn Building.stands_for(self, measured: RoomId, drawn: DrawnId) -> Bool {
  @site.plan.room_of.get(drawn) is some(planned)
    and @pairing.built.get(planned) is some(built)
    and built.has(measured)
}

// Whether a bearing wall separates the planned rooms that these two measured rooms stand for.
pub fn Building.separates(self, wall: BearingWall, a: RoomId, b: RoomId) -> Bool {
  claim result == @lies_between(wall, a, b)

  (before, after) = (@site.plan.room_of[wall.before], @site.plan.room_of[wall.after])
  (from, to) = (@pairing.planned_as[a], @pairing.planned_as[b])
  (from == before and to == after) or (from == after and to == before)
}
