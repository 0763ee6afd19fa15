// Finds the divided rooms that only make sense once moved walls are known. The search takes their
// second parts for additions, or for parts of a neighbor.
//
// This is the first of two passes over the parts. It looks for a better explanation, and changes
// nothing unless it finds one. The second, in parts.stet, applies rules that hold even where they
// explain less, so it has to come last.
import ./costs
import ./doors
import ./homes { Home, could_leave }
import ./layout { RoomId }
import ./pairing { Pairing }
import ./placing
import ./readings { Reading, likeliest }
import ./scoring
import ./site { Site }
import ./walls

// Whether a room should move, and where to, is judged by loose ends, since it's often just the
// doors that tell. Costs only break ties between homes, and are never a reason to move it.
pub fn find_beside_moved_walls(site: Site, take pairing: Pairing) -> Pairing {
  proved require pairing.is_allowed(site)
  claim result.is_allowed(site)

  var best = pairing
  for part in 0..site.survey.rooms.size {
    trials = divisions_with(site, best, part)
    trial = trials.min_by(divided => {
      (loose_ends(site, divided), scoring.of_house(site, divided.pairing))
    }) else continue

    if loose_ends(site, trial) < loose_ends(site, Reading(site, copy best)) {
      best = copy trial.pairing
    }
  }

  best
}

// Lists the ways to make this measured room the second part of a room that has a moved wall, one
// for each home. The trials for one home only differ in whether the room that it leaves takes an
// addition in its place. That's a matter of fit, so `likeliest` decides it, as for any moved part.
fn divisions_with(site: Site, pairing: Pairing, part: RoomId) -> List<Reading> {
  proved require pairing.is_allowed(site)
  claim every trial in result { trial.pairing.is_allowed(site) }

  if not could_leave(site, pairing, part) { return [] }

  site.plan.layout.rooms().filter_map(planned => {
    :whole(mate) = pairing.built[planned] else return none
    home = Home { planned, mate }
    if not costs.are_near(site, mate, part) or not home.could_take(site, part) { return none }

    trials = placing.placements(site, pairing, part, home)
      .filter(trial => placing.could_have_wall(site, trial, planned))
      .map(trial => Reading(site, trial))
      .filter(trial => trial.has_moved_wall(planned) and trial.baseless_divisions(site) == 0)
    likeliest(site, trials)
  })
}

// What a pairing leaves unexplained. Each field only breaks ties in the one before it. An addition
// and its doors don't count, so that being rid of one is never a reason to call it a part.
data LooseEnds { sides: Int, changed_doors: Int, doorless_partitions: Int }

LooseEnds is Ordered

fn loose_ends(site: Site, reading: Reading) -> LooseEnds {
  pairing = reading.pairing
  LooseEnds {
    sides: walls.unexplained_sides(site, pairing, reading.moved),
    changed_doors: doors.changes(site, pairing).count(change => {
      :added(a, b) = change else return true
      pairing.planned_as[a] is not none and pairing.planned_as[b] is not none
    }),
    doorless_partitions: pairing.built.count(built => {
      built is :divided(a, b) and not site.survey.layout.has_door(a, b)
    }),
  }
}
