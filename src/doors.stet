// Compares the doors, once the rooms have been paired.
import ./layout { RoomId }
import ./pairing { Pairing }
import ./site { Site }

pub type DoorChange =
  | moved_entrance
  | added(RoomId, RoomId)    // Between two measured rooms.
  | removed(RoomId, RoomId)  // Between two planned rooms.

// A door in a new partition and the doors of a missing room are left out, since those rooms'
// findings cover them.
pub fn changes(site: Site, pairing: Pairing) -> List<DoorChange> {
  var found = List<DoorChange>()
  if pairing.planned_as[site.survey.layout.entrance] != site.plan.layout.entrance {
    found.push(:moved_entrance)
  }

  for (from, to) in site.survey.layout.doors() {
    is_expected = pairing.planned_as[from] is some(a)
      and pairing.planned_as[to] is some(b)
      and (a == b or site.plan.layout.has_door(a, b))
    if not is_expected { found.push(:added(from, to)) }
  }

  for (from, to) in site.plan.layout.doors() {
    (a, b) = (pairing.built[from], pairing.built[to])
    if a is not :missing and b is not :missing and not site.connects(a, b) {
      found.push(:removed(from, to))
    }
  }

  found
}
