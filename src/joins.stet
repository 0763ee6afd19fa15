// Finds the rooms that were knocked together, where no label says so.
import ./joined_plan { JoinedPlan }
import ./layout { RoomId }
import ./pairing { Pairing }
import ./site { Join, Site }
import ./sizing
import ./walls { Flank }

// Lists each measured room that has a joined size, with the rooms that it could stand for. The
// first in the plan come first. `pairing` is the best one without them.
fn possible_joins(site: Site, pairing: Pairing) -> List<Join> {
  fits = of_joined_size(site)
  if fits.is_empty() { return [] }

  vacant = vacant_rooms(site, pairing, fits)
  fits.filter(join => are_vacant(site, vacant, join.rooms))
}

fn of_joined_size(site: Site) -> List<Join> {
  measured = site.survey.layout.rooms().filter(room => site.may_be_joined(room))
  var fits = List<Join>()
  for rooms in connected_sets(site.plan) {
    outline = site.plan.drawn.outline(rooms.map(room => site.plan.members[room][0]))
    for room in measured {
      if sizing.has_planned_size(outline, site.survey.rooms[room], site.tolerances) {
        join = Join { rooms, measured: room }
        if site.labels_allow_join(join) { fits.push(join) }
      }
    }
  }

  fits
}

// Lists each two or three rooms that shared walls connect, leaving out those that are joined.
fn connected_sets(plan: JoinedPlan) -> List<List<RoomId>> {
  single = plan.layout.rooms().filter(room => not plan.is_joined(room))
  var sets = List<List<RoomId>>()
  for middle in single {
    adjacent = single.filter(room => {
      plan.drawn.are_adjacent(plan.members[middle][0], plan.members[room][0])
    })

    for index, room in adjacent {
      sets.push([middle, room].sorted())
      for other in adjacent[..index] { sets.push([middle, room, other].sorted()) }
    }
  }

  sets.sort()
  sets.dedup()
  sets
}

// Lists the planned rooms that may not have been measured on their own. Each is missing, or is
// paired with a room that doesn't seem to be it.
fn vacant_rooms(site: Site, pairing: Pairing, fits: [Join]) -> List<RoomId> {
  moved = walls.find_moved(site, pairing)
  site.plan.layout.rooms().filter(room => {
    overlay = walls.overlay_of(site, pairing, moved, room) else return true
    if is_elsewhere(site, pairing, room) { return true }

    // A moved wall can explain a joined size by chance.
    overlay.changed_sides(site.tolerances) > 0
      and (not walls.unexplained_axes(site, moved, Flank { room, overlay }).is_empty()
        or fits.any(join => pairing.built[room].has(join.measured)))
  })
}

// The room has a door, but not most of the plan's. So it may be an addition of the same size.
fn is_elsewhere(site: Site, pairing: Pairing, room: RoomId) -> Bool {
  built = pairing.built[room]
  found = site.plan.layout.neighbors[room].filter(next => pairing.built[next] is not :missing)
  lost = found.count(next => not site.connects(built, pairing.built[next]))
  lost * 2 > found.size and built.any(part => not site.survey.layout.neighbors[part].is_empty())
}

// Among unlabeled rooms of one size, which ones were left vacant is a matter of chance. So it's
// enough that there are as many.
fn are_vacant(site: Site, vacant: [RoomId], rooms: [RoomId]) -> Bool {
  rooms.all(room => {
    needed = rooms.count(other => are_alike(site, room, other))
    needed <= vacant.count(other => {
      are_alike(site, room, other) and (site.bearer_of[other] is none or rooms.has(other))
    })
  })
}

// One measured room could have the planned size of both.
fn are_alike(site: Site, a: RoomId, b: RoomId) -> Bool {
  (first, second) = (site.plan.rooms[a], site.plan.rooms[b])
  short = min(first.width, first.length) - min(second.width, second.length)
  long = max(first.width, first.length) - max(second.width, second.length)
  max(short.abs(), long.abs()) <= site.tolerances.side * 2
}
