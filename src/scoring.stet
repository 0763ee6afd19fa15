// Ranks pairings by their cost, and breaks ties.
import ./costs
import ./layout { RoomId }
import ./lengths { Length }
import ./pairing { Pairing }
import ./plan { Axis }
import ./site { Built, Join, Site }
import ./sizing
import ./walls

// Lower is better, and each field only breaks ties in the one before it.
pub data Score { cost: Int = 0, cost_ahead: Int = 0, fewer_joins: Int = 0, distance: Length = 0 }

pub Score is Ordered

pub fn Score.plus(self, other: Score) -> Score {
  Score {
    cost: @cost + other.cost,
    cost_ahead: @cost_ahead + other.cost_ahead,
    fewer_joins: @fewer_joins + other.fewer_joins,
    distance: @distance + other.distance,
  }
}

// Returns none if the planned room can't have been built that way.
pub fn of_room(site: Site, planned: RoomId, built: Built) -> Score? {
  cost = try costs.of_room(site, planned, built)
  Score { cost, distance: site.simplest_overlay(planned, built)?.distance() else 0 }
}

// A join that fits as well as a single room goes first. Otherwise lookalike rooms would crowd it
// out of the search until they were used up.
pub fn of_join(site: Site, join: Join) -> Score {
  overlays = sizing.whole_overlays(site.plan.outline(join.rooms), site.survey.rooms[join.measured])
  overlay = sizing.simplest(overlays, site.tolerances) else panic("a room has two overlays")
  Score { cost: costs.of_join(site, join), fewer_joins: -1, distance: overlay.distance() }
}

pub fn of_house(site: Site, pairing: Pairing) -> Score {
  var score = Score {}
  for planned, built in pairing.built {
    score =
      score.plus(of_room(site, planned, built) else panic("rooms are only paired if they can be"))
  }

  for (a, b) in site.plan.layout.doors() {
    if not site.connects(pairing.built[a], pairing.built[b]) { score.cost += costs.lost_door }
  }

  var explained = Set<(RoomId, Axis)>()
  for wall in walls.guess_moved(site, pairing) {
    explained.extend([(wall.before.room, wall.axis), (wall.after.room, wall.axis)])
  }

  score.cost -= costs.explained_side_refund * explained.size
  score
}
