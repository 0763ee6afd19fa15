// Finds the rooms that were knocked together, where no label says so. It lists the joins that sizes
// allow, and runs the beam search again to choose among them. stages.stet makes those joins.
import ./costs
import ./joined_plan { JoinedPlan }
import ./layout { RoomId }
import ./lengths { Length }
import ./pairing { Pairing }
import ./scoring
import ./search { Attempt }
import ./site { Join, Site }
import ./sizing
import ./walls { Flank }

pub spec fn has_room_to_join(site: Site) -> Bool {
  any measured in 0..site.survey.rooms.size { not site.is_past_joining(measured) }
}

// Lists the joins to make. `pairing` is the best one that makes no more of them.
pub fn likeliest(site: Site, pairing: Pairing) -> List<Join> {
  claim result.is_empty() or has_room_to_join(site)

  fits = of_joined_size(site)
  if fits.is_empty() { return [] }

  vacant = vacant_rooms(site, pairing, fits)
  possible = fits.filter(join => are_vacant(site, vacant, join.rooms))
  if possible.is_empty() { return [] }

  best = search.attempts(site, possible).min_by(attempt => rank(site, possible, attempt))
    else panic("no join has to be made, so the beam is never empty")

  // Two joins can't both count on the same vacant lookalikes.
  var joins = List<Join>()
  for position in positions(best) {
    joins.push(possible[position])
    if not are_vacant(site, vacant, joins.flat_map(join => join.rooms)) { _ = joins.pop() }
  }

  joins
}

// Lists the positions of an attempt's joins among the possible ones, in order.
fn positions(attempt: Attempt) -> List<Size> {
  Set.of(attempt.join_of.filter_map(join => join)).keys().sorted()
}

// Lower is better. Of two attempts that fit equally well, the one whose rooms are first in the plan
// wins.
fn rank(site: Site, possible: [Join], attempt: Attempt) -> (Int, Length, List<Size>) {
  joined = site.with_joins(positions(attempt).map(position => possible[position]))
  var pairing = Pairing(joined)
  for room, built in attempt.pairing.built {
    if built is not :missing {
      pairing.pair(joined.plan.room_of[site.plan.members[room][0]], built)
    }
  }

  score = scoring.of_house(joined, pairing)
  (score.cost + cost_of_additions(joined, pairing), score.distance, positions(attempt))
}

// An addition seldom opens into several of the plan's rooms. One that does is more likely to be a
// room that a mistaken join has left without its place.
fn cost_of_additions(site: Site, pairing: Pairing) -> Int {
  additions = site.survey.layout.rooms().filter(room => pairing.planned_as[room] is none)
  additions.sum(room => {
    doors = site.survey.layout.neighbors[room].count(next => pairing.planned_as[next] is not none)
    costs.addition + costs.lost_door * max(doors - 1, 0)
  })
}

// Lists each measured room that has a joined size, with the rooms that it could stand for. The
// first in the plan come first.
fn of_joined_size(site: Site) -> List<Join> {
  claim result.is_empty() or has_room_to_join(site)

  (sizes, allowed) = (site.survey.rooms, site.tolerances.side)
  by_width = site.survey.layout.rooms()
    .filter(room => site.may_be_joined(room))
    .sorted_by(room => sizes[room].short)
  var fits = List<Join>()
  for rooms in connected_sets(site.plan) {
    outline = site.plan.outline(rooms)
    short = min(outline.width, outline.length)
    too_narrow = by_width.partition_point(room => sizes[room].short < short - allowed)
    for measured in by_width[too_narrow..] {
      if sizes[measured].short > short + allowed { break }
      if not sizing.has_planned_size(outline, sizes[measured], site.tolerances) { continue }

      join = Join { rooms, measured }
      if site.pins_allow_join(join) { fits.push(join) }
    }
  }

  fits
}

// Lists each two or three rooms that shared walls connect, leaving out those that are joined.
fn connected_sets(plan: JoinedPlan) -> List<List<RoomId>> {
  single = plan.layout.rooms().filter(room => not plan.is_joined(room))
  var sets = List<List<RoomId>>()
  for middle in single {
    adjacent = single.filter(room => {
      plan.drawn.are_adjacent(plan.members[middle][0], plan.members[room][0])
    })

    for index, room in adjacent {
      sets.push([middle, room].sorted())
      for other in adjacent[..index] { sets.push([middle, room, other].sorted()) }
    }
  }

  sets.sort()
  sets.dedup()
  sets
}

// Lists the planned rooms that may not have been measured on their own. Each is missing, or is
// paired with a room that doesn't seem to be it.
fn vacant_rooms(site: Site, pairing: Pairing, fits: [Join]) -> List<RoomId> {
  moved = walls.find_moved(site, pairing)
  is_suspect = site.plan.layout.rooms().map(room => {
    overlay = walls.overlay_of(site, pairing, moved, room) else return true
    is_changed = overlay.changed_sides(site.tolerances) > 0
    is_elsewhere(site, pairing, room)
      or not walls.unexplained_axes(site, moved, Flank { room, overlay }).is_empty()
      or (is_changed and fits.any(join => pairing.built[room].has(join.measured)))
  })

  // A moved wall can fit by chance, so it only vouches for a room if the other one isn't suspect.
  site.plan.layout.rooms().filter(room => {
    is_suspect[room] or moved.any(wall => {
      wall.flank(room) is not none and (is_suspect[wall.before.room] or is_suspect[wall.after.room])
    })
  })
}

// The room has a door, but not most of the plan's. So it may be an addition of the same size.
fn is_elsewhere(site: Site, pairing: Pairing, room: RoomId) -> Bool {
  built = pairing.built[room]
  found = site.plan.layout.neighbors[room].filter(next => pairing.built[next] is not :missing)
  lost = found.count(next => not site.connects(built, pairing.built[next]))
  lost * 2 > found.size and built.any(part => not site.survey.layout.neighbors[part].is_empty())
}

// Among unlabeled rooms of one size, which ones were left vacant is a matter of chance. So it's
// enough that there are as many.
fn are_vacant(site: Site, vacant: [RoomId], rooms: [RoomId]) -> Bool {
  rooms.all(room => {
    needed = rooms.count(other => are_alike(site, room, other))
    needed <= vacant.count(other => {
      are_alike(site, room, other) and (site.pin_of[other] is none or rooms.has(other))
    })
  })
}

// One measured room could have the planned size of both.
fn are_alike(site: Site, a: RoomId, b: RoomId) -> Bool {
  (first, second) = (site.plan.rooms[a], site.plan.rooms[b])
  short = min(first.width, first.length) - min(second.width, second.length)
  long = max(first.width, first.length) - max(second.width, second.length)
  max(short.abs(), long.abs()) <= site.tolerances.side * 2
}
