// How a pairing is reached. This runs every stage, in this order:
//
// 1. search       A beam search pairs the rooms by their sizes and doors.
// 2. exchanges    Two rooms trade places, if moved walls then explain more.
// 3. divisions    Rooms are found to be divided, where that only shows beside a moved wall.
// 4. parts        README.md's rules say whose part each room is, or that it's an addition.
// 5. perfect_fit  If anything seems to have changed, a pairing in which nothing has replaces it.
// 6. joins        Rooms are found to be knocked together, where no label says so.
// 7. wall_fit     Moved walls that explain the whole house replace those joins, and the pairing.
//
// If any joins are left after that, they're made, and it all starts again.
import ./divisions
import ./exchanges
import ./joins
import ./pairing { Pairing }
import ./parts
import ./perfect_fit
import ./search
import ./site { Site }
import ./wall_fit

// Returns the site with any rooms joined that were found to be, and its pairing.
pub fn join_and_pair(site: Site) -> (Site, Pairing) {
  claim result.0.is_same_house(site) and result.1.is_allowed(result.0)
  claim parts.follow_doors(result.0, result.1)
  claim identical(result.0, site) or joins.has_room_to_join(site)

  var joined = site
  loop {
    pairing = pair_rooms(joined)
    found = joins.likeliest(joined, pairing)

    // Moved walls alone are a likelier story than a join, a missing room or a changed door. They
    // don't replace resized rooms, or one that's a little off would trade widths with its neighbor.
    is_rearranged = not found.is_empty() or not wall_fit.keeps_layout(joined, pairing)
    if is_rearranged and wall_fit.find(joined, pairing) is some(moved) { return (joined, moved) }
    if found.is_empty() { return (joined, pairing) }

    joined = joined.with_joins(found)
  }
}

// Runs the first five stages, which join no rooms.
pub fn pair_rooms(site: Site) -> Pairing {
  claim result.is_allowed(site) and parts.follow_doors(site, result)

  searched = search.cheapest(site)
  exchanged = exchanges.improve(site, searched)
  divided = divisions.find_beside_moved_walls(site, exchanged)
  corrected = parts.apply_rules(site, divided)

  // The beam can miss things, so no house is accused until it's sure that no perfect fit exists.
  if perfect_fit.is_perfect(site, corrected) { return corrected }
  perfect_fit.find(site) else corrected
}
