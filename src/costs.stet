// How far-fetched it is to take some measured rooms for a planned one. A house that was built to
// its plan costs nothing. Costs only choose among pairings, and never decide what's in tolerance.
import ./layout { RoomId }
import ./plan { Axis }
import ./site { Built, Join, Site }
import ./sizing { Overlay }

// A door outweighs most changes of size, so a room that's in its planned place is recognized even
// if it's much larger. One that's somewhere else has to be near its planned size, or it's cheaper
// to call the planned room missing.
pub const lost_door = 1000
pub const missing_room = 500
const changed_side = 200
const wholly_changed_side = 1500       // A side adds the share of this by which it changed.
pub const explained_side_refund = 150  // For a changed side that a moved wall explains.
const division = 250
const distant_parts = 300
const other_door_count = 100

// Each room that's joined away is one fewer to be missing, or else leaves one more addition. So
// additions only have a cost when different joins are compared.
pub const addition = 300

// Pairings whose costs are this close are about equally likely.
pub const negligible = 25

// The part of the cost that doesn't depend on how other rooms are paired. It's none if a pin
// rules the pair out, and for two rooms that can't be the parts of this one.
pub fn of_room(site: Site, planned: RoomId, built: Built) -> Int? {
  claim if result is not none { site.allows(planned, built) }

  if not site.pins_allow(planned, built) { return none }

  is_entrance = planned == site.plan.layout.entrance
  front_door = if is_entrance and not built.has(site.survey.layout.entrance) {
    lost_door
  } else {
    0
  }

  if built is :missing { return missing_room + front_door }

  overlay = try site.simplest_overlay(planned, built)
  of_size(site, planned, overlay)
    + of_division(site, built)
    + of_door_count(site, planned, built)
    + front_door
}

// The same for a join, whose measured room is known to have the joined size.
pub fn of_join(site: Site, join: Join) -> Int {
  is_entrance = join.rooms.has(site.plan.layout.entrance)
  has_entrance = join.measured == site.survey.layout.entrance
  drawn = site.plan.layout.next_to(join.rooms).size + Int(is_entrance)
  found = site.survey.layout.neighbors[join.measured].size + Int(has_entrance)
  lost_door * Int(is_entrance and not has_entrance) + other_door_count * Int(drawn != found)
}

fn of_size(site: Site, planned: RoomId, overlay: Overlay) -> Int {
  Axis.all.sum(axis => {
    change = overlay.along(axis)
    if not change.exceeds(site.tolerances) { return 0 }

    longer = site.plan.rooms[planned].side(axis).units + max(change.least.units, 0)
    changed_side + wholly_changed_side * change.distance().units / longer
  })
}

fn of_division(site: Site, built: Built) -> Int {
  :divided(a, b) = built else return 0
  if are_near(site, a, b) { division } else { division + distant_parts }
}

// The parts of a room usually open onto each other, or onto the same room.
pub fn are_near(site: Site, a: RoomId, b: RoomId) -> Bool {
  layout = site.survey.layout
  layout.neighbors[a].any(room => room == b or layout.has_door(b, room))
}

fn of_door_count(site: Site, planned: RoomId, built: Built) -> Int {
  drawn = site.plan.layout.neighbors[planned].size + Int(planned == site.plan.layout.entrance)
  found = rooms_next_to(site, built).size + Int(built.has(site.survey.layout.entrance))
  if drawn == found { 0 } else { other_door_count }
}

pub fn rooms_next_to(site: Site, built: Built) -> List<RoomId> {
  site.survey.layout.next_to(built.rooms())
}
