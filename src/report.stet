// Writes an inspection up for the inspector.
part proofs/report

import ./bearing { BearingWall }
import ./doors { DoorChange }
import ./exchanges { Doubt, DoubtedAddition }
import ./findings { Finding }
import ./inspection { Inspection }
import ./joined_plan { DrawnId }
import ./layout { RoomId }
import ./lengths { Length }
import ./site { Site }
import ./sizing { Change }
import ./structure { Building, Resize }
import ./survey { Sides }
import ./walls { Flank, MovedWall }

const structural = " (structural)"

pub fn write(inspection: Inspection, bearing_walls: [BearingWall] = []) -> Text {
  claim result.starts_with("No departures") == (inspection.departure_count() == 0)

  site = inspection.site
  building = Building { site, pairing: inspection.pairing, bearing_walls }
  var departures = List<List<Text>>(), approved = List<Text>()
  for finding in inspection.findings {
    lines = finding_lines(building, finding)
    if finding.is_departure() {
      departures.push([title(building, finding)] + lines)
    } else {
      approved += lines
    }
  }

  departures += inspection.door_changes.map(change => door_lines(building, change))

  var blocks: List<Text> = [verdict(site, inspection.departure_count())]
  for index, lines in departures { blocks.push("{index + 1}. {lines.join("\n   ")}") }
  if not approved.is_empty() { blocks.push("As approved\n   {approved.join("\n   ")}") }

  doubts = inspection.doubts.map(doubt => doubt_line(site, doubt))
    + inspection.doubted_additions.map(doubt => doubted_addition_line(site, doubt))
  if not doubts.is_empty() { blocks.push("To check on site\n   {doubts.join("\n   ")}") }
  blocks.join("\n\n") + "\n"
}

fn verdict(site: Site, departures: Int) -> Text {
  count = if departures == 0 {
    "No departures"
  } else {
    departures.with_noun("departure", "departures")
  }

  "{count} from the approved plan, allowing {length_text(site, site.tolerances.side)} on each side."
}

// A room is in only one finding, so that finding may cover several kinds of change.
fn title(building: Building, finding: Finding) -> Text {
  claim result.ends_with(" (structural)")
    == any wall in building.bearing_walls { building.affects(finding, wall) }

  var text = "{finding.kind.title}"
  if finding.kind is :removed_wall and not finding.walls.is_empty() { text += " and moved wall" }

  is_also_divided = finding.kind is not :divided
    and finding.planned.any(room => building.pairing.built[room] is :divided(_, _))
  if is_also_divided { text += " and divided room" }

  is_structural = building.bearing_walls.any(wall => building.effect_on(finding, wall) is not none)
  if is_structural { text += structural }
  text
}

fn finding_lines(building: Building, finding: Finding) -> List<Text> {
  site = building.site
  if finding.kind is :addition {
    return finding.measured.map(room => "{measured_room(site, room)} isn't in the plan.")
  }

  var lines = wall_lines(building, finding)
  for room in finding.planned {
    built = building.pairing.built[room]
    if built is :missing {
      lines.push("{planned_room(site, room)} wasn't found.")
      continue
    }

    parts = built.rooms().map(part => measured_room(site, part)).join(" and ")
    verb = if site.plan.is_joined(room) { "were" } else { "was" }
    lines.push("{planned_room(site, room)} {verb} measured as {parts}.")
    lines += unexplained_changes(building, finding, room)
  }

  lines
}

fn wall_lines(building: Building, finding: Finding) -> List<Text> {
  // Each bearing wall that the finding affects has a line.
  claim every wall in building.bearing_walls {
    if wall.is_in(building.site.plan.drawn) and building.affects(finding, wall) {
      names_wall(building, result, wall.before, wall.after)
        or names_wall(building, result, wall.after, wall.before)
    }
  }

  removed = removed_wall_lines(building, finding)
  moved = finding.walls.flat_map(wall => moved_wall_lines(building, wall))
  beside_resized = resized_wall_lines(building, finding)
  proof removed_walls_are_named(building, finding, removed)
  proof moved_walls_are_named(building, finding, moved)
  removed + moved + beside_resized
}

fn removed_wall_lines(building: Building, finding: Finding) -> List<Text> {
  claim names_removed_walls(building, finding, result)

  building.site.plan.removed_walls(finding.planned)
    .map(((a, b)) => { "{wall_name(building, a, b)} was removed." })
}

// Beside a joined room, one wall can run along several of the plan's rooms.
fn moved_wall_lines(building: Building, wall: MovedWall) -> List<Text> {
  claim names_stretches(building, wall, result)

  before = wall.before.overlay.along(wall.axis)
  after = wall.after.overlay.along(wall.axis)
  direction = if before.least > 0 { wall.axis.forward } else { wall.axis.backward }

  // The two rooms may disagree a little about how far it went.
  least = min(before.distance(), after.distance())
  most = max(before.distance(), after.distance())
  from = if least == most { "" } else { "{number_text(least)} to " }

  building.site.plan.stretches(wall.before.room, wall.after.room, wall.axis).map(((a, b)) => {
    "{wall_name(building, a, b)} moved {from}{length_text(building.site, most)} {direction}."
  })
}

// Has a line for each bearing wall that a resized room runs up to.
fn resized_wall_lines(building: Building, finding: Finding) -> List<Text> {
  claim every wall in building.bearing_walls {
    if building.effect_on(finding, wall) is some(:resized(_)) {
      names_wall(building, result, wall.before, wall.after)
    }
  }

  building.bearing_walls.filter_map(wall => {
    some(:resized(rooms)) = building.effect_on(finding, wall) else return none
    name = wall_name(building, wall.before, wall.after)
    "{name} may be affected: {resizes_text(building.site, rooms)}."
  })
}

// One of these lines is about the wall between the two rooms.
spec fn names_wall(building: Building, lines: [Text], a: DrawnId, b: DrawnId) -> Bool {
  any line in lines { line.starts_with(wall_name(building, a, b)) }
}

fn wall_name(building: Building, a: DrawnId, b: DrawnId) -> Text {
  spec drawn = building.site.plan.drawn.layout
  claim (result == "The bearing wall between {drawn.names[a]} and {drawn.names[b]}")
    == any wall in building.bearing_walls {
      (wall.before, wall.after) == (a, b) or (wall.before, wall.after) == (b, a)
    }

  names = building.site.plan.drawn.layout.names
  noun = if building.is_bearing(a, b) { "bearing wall" } else { "wall" }
  "The {noun} between {names[a]} and {names[b]}"
}

fn resizes_text(site: Site, resizes: [Resize]) -> Text {
  clauses = resizes.map(resize => {
    name = site.plan.drawn.layout.names[resize.room]
    is_joined = site.plan.is_joined(site.plan.room_of[resize.room])
    subject = if is_joined { "the room that includes {name}" } else { "{name}" }
    verb = if resize.is_certain { "is" } else { "may be" }
    "{subject} {verb} {change_text(site, resize.change)}"
  })

  "{clauses.join(" and ")} in the side that runs up to it"
}

// Describes each side of a planned room that's out of tolerance, unless a moved wall covers it.
fn unexplained_changes(building: Building, finding: Finding, room: RoomId) -> List<Text> {
  site = building.site
  overlay = walls.overlay_of(site, building.pairing, finding.walls, room)
    else panic("rooms are only paired if they have an overlay")

  walls.unexplained_axes(site, finding.walls, Flank { room, overlay }).map(axis => {
    side = length_text(site, site.plan.rooms[room].side(axis))
    "  Its {side} side is {change_text(site, overlay.along(axis))}, and no moved wall explains that."
  })
}

fn change_text(site: Site, change: Change) -> Text {
  way = if change.least > 0 { "longer" } else { "shorter" }
  "{length_text(site, change.distance())} {way}"
}

fn door_lines(building: Building, change: DoorChange) -> List<Text> {
  claim result[0].ends_with(" (structural)")
    == (change is :added(a, b)
      and any wall in building.bearing_walls { building.lies_between(wall, a, b) })

  drawn = building.site.plan.drawn.layout
  found = building.site.survey.layout
  match change {
    :moved_entrance => [
      "Moved entrance",
      "It opens into {found.names[found.entrance]}, and not into the plan's {drawn.names[drawn.entrance]}.",
    ]
    :added(a, b) => {
      is_structural = building.bearing_walls.any(wall => building.separates(wall, a, b))
      [
        "New door{if is_structural { structural } else { "" }}",
        "The door between {found.names[a]} and {found.names[b]} isn't in the plan.",
      ]
    }
    :removed(a, b) => [
      "Missing door",
      "The plan's door between {drawn.names[a]} and {drawn.names[b]} wasn't found.",
    ]
  }
}

fn doubt_line(site: Site, doubt: Doubt) -> Text {
  names = site.plan.layout.names
  others = doubt.lookalikes.map(room => names[room]).join(" or ")
  "Sizes and doors can't tell {names[doubt.room]} from {others}."
}

fn doubted_addition_line(site: Site, doubt: DoubtedAddition) -> Text {
  names = site.survey.layout.names
  others = doubt.lookalikes.map(room => names[room]).join(" or ")
  "Sizes and doors can't tell whether the addition is {names[doubt.reported]} or {others}."
}

fn planned_room(site: Site, id: RoomId) -> Text {
  var rooms = site.plan.members[id].map(room => drawn_room(site, room))
  last = rooms.pop() else panic("a planned room has a drawn one")
  if rooms.is_empty() { last } else { "{rooms.join(", ")} and {last}" }
}

fn drawn_room(site: Site, id: DrawnId) -> Text {
  room = site.plan.drawn.rooms[id]
  room_text(site, room.name, Sides(room.width, room.length))
}

fn measured_room(site: Site, id: RoomId) -> Text {
  room_text(site, site.survey.layout.names[id], site.survey.rooms[id])
}

fn room_text(site: Site, name: Str, sides: Sides) -> Text {
  "{name} ({number_text(sides.short)} x {length_text(site, sides.long)})"
}

fn length_text(site: Site, length: Length) -> Text {
  "{number_text(length)} {site.plan.drawn.unit.name}"
}

fn number_text(length: Length) -> Text { length.text().without_trailing_zeros() }
