// Decides which departures affect a bearing wall, and so need an engineer.
import ./bearing { BearingWall }
import ./findings { Finding }
import ./joined_plan { DrawnId }
import ./layout { RoomId }
import ./pairing { Pairing }
import ./plan { Axis }
import ./site { Site }
import ./sizing { Change, Overlay }
import ./walls { MovedWall }

// What a finding has to say about a bearing wall.
pub type Effect = removed | moved | resized(List<Resize>)

// One of a bearing wall's two rooms is out of tolerance in the side that runs up to that wall. It
// isn't certain if the room's other side could just as well be the one that changed.
pub data Resize { room: DrawnId, change: Change, is_certain: Bool }

pub fn effect_on(site: Site, pairing: Pairing, finding: Finding, wall: BearingWall) -> Effect? {
  (before, after) = (site.plan.room_of[wall.before], site.plan.room_of[wall.after])
  if not finding.planned.has(before) and not finding.planned.has(after) { return none }
  if before == after { return :removed }

  parallel = finding.walls.filter(moved => moved.axis == wall.axis)
  if parallel.any(moved => moved.before.room == before and moved.after.room == after) {
    return :moved
  }

  // Only a moved wall at a room's other end explains it, and not one that's in line with this wall.
  var suspects = List<DrawnId>()
  if not parallel.any(moved => moved.after.room == before) { suspects.push(wall.before) }
  if not parallel.any(moved => moved.before.room == after) { suspects.push(wall.after) }

  resizes = suspects.filter_map(room => resize_of(site, pairing, finding, room, wall.axis))
  if resizes.is_empty() { none } else { :resized(resizes) }
}

fn resize_of(site: Site, pairing: Pairing, finding: Finding, room: DrawnId, axis: Axis) -> Resize? {
  planned = site.plan.room_of[room]
  if not finding.planned.has(planned) { return none }

  changes = ways_to_lie(site, pairing, finding.walls, planned).map(overlay => overlay.along(axis))
  change = try changes.first_where(change => change.exceeds(site.tolerances))
  Resize { room, change, is_certain: changes.all(other => other.exceeds(site.tolerances)) }
}

// The first way is the one that the report describes. Unless a moved wall settles it, any way that
// changes no more sides is as likely, since nothing says which side of a square room grew.
fn ways_to_lie(site: Site, pairing: Pairing, moved: [MovedWall], room: RoomId) -> List<Overlay> {
  reported = walls.overlay_of(site, pairing, moved, room) else return []
  if moved.any(wall => wall.flank(room) is not none) { return [reported] }

  [reported] + site.overlays(room, pairing.built[room]).filter(other => {
    other.needs_walls == reported.needs_walls
      and other.changed_sides(site.tolerances) == reported.changed_sides(site.tolerances)
  })
}

// Whether a bearing wall separates the planned rooms that these two measured rooms stand for.
pub fn separates(site: Site, pairing: Pairing, wall: BearingWall, a: RoomId, b: RoomId) -> Bool {
  (before, after) = (site.plan.room_of[wall.before], site.plan.room_of[wall.after])
  (from, to) = (pairing.planned_as[a], pairing.planned_as[b])
  (from == before and to == after) or (from == after and to == before)
}
