// Two harms that can't happen: a mark on a room that didn't change, and a plain change left
// unmarked.
part of structure

// What `inspect` claims of each of its findings, and `read_walls` of each wall.
spec fn Building.are_well_formed(self, finding: Finding, wall: BearingWall) -> Bool {
  findings.is_sound(@site, @pairing, finding)
    and findings.has_its_kind(@site, @pairing, finding)
    and wall.is_in(@site.plan.drawn)
}

// No engineer is sent for a room that's as approved, missing or an addition.
pub proof fn only_changed_rooms_are_marked(
  building: Building,
  finding: Finding,
  wall: BearingWall,
) {
  require building.are_well_formed(finding, wall)
  require finding.kind is :as_approved | :missing | :addition
  claim not building.affects(finding, wall)
}

spec fn has_side_of(sides: Sides, planned: Length, tolerance: Allowance) -> Bool {
  -tolerance <= sides.short - planned <= tolerance
    or -tolerance <= sides.long - planned <= tolerance
}

// The measurements alone point to a change along this axis of an undivided room. No measured side
// has that planned length. Or else the room is out of tolerance and has no moved wall, and a
// measured side has the other planned length.
spec fn Building.has_plainly_changed(self, finding: Finding, room: RoomId, axis: Axis) -> Bool {
  outline = @site.plan.rooms.get(room) else return false
  some(:whole(measured)) = @pairing.built.get(room) else return false
  sides = @site.survey.rooms.get(measured) else return false
  not has_side_of(sides, outline.side(axis), @site.tolerances.side)
    or (not @site.has_size_of(room, measured)
      and finding.walls.is_empty()
      and has_side_of(sides, outline.side(axis.other()), @site.tolerances.side))
}

// However the room is taken to lie, such a change is never missed at a bearing wall, unless a wall
// moved at the room's other end.
pub proof fn no_plain_change_is_missed(
  building: Building,
  finding: Finding,
  wall: BearingWall,
  room: RoomId,
) {
  require building.are_well_formed(finding, wall) and finding.planned.has(room)
  require building.has_plainly_changed(finding, room, wall.axis)
  require (building.site.plan.room_of[wall.before] == room
      and not has_moved_start(finding, room, wall.axis))
    or (building.site.plan.room_of[wall.after] == room
      and not has_moved_end(finding, room, wall.axis))
  claim building.affects(finding, wall)

  (site, built) = (building.site, building.pairing.built[room])
  :whole(measured) = built else return
  if finding.walls.find_where(moved => moved.borders(room)) is some(at) {
    flank = finding.walls[at].flank(room) else return
    prove site.is_overlay(room, built, flank.overlay)
    prove building.may_lie(finding.walls, Flank { room, overlay: flank.overlay })
  } else {
    [a, b] = sizing.whole_overlays(site.plan.rooms[room], site.survey.rooms[measured])
    (sides_a, sides_b) = (a.changed_sides(site.tolerances), b.changed_sides(site.tolerances))
    prove building.may_lie(finding.walls, Flank { room, overlay: a }) == (sides_a <= sides_b)
    prove building.may_lie(finding.walls, Flank { room, overlay: b }) == (sides_b <= sides_a)
  }
}
