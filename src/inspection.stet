// The whole comparison of a house with its plan.
part proofs/inspection

import unicode
import ./doors { DoorChange }
import ./exchanges { Doubt, DoubtedAddition }
import ./findings { Finding }
import ./joined_plan { DrawnId }
import ./joins
import ./layout { RoomId }
import ./pairing { Pairing }
import ./parts
import ./site { Site }
import ./sizing
import ./stages
import ./walls

pub data Inspection {
  site: Site,  // With the rooms that were found to be joined. All the rest is about this one.
  pairing: Pairing,
  findings: List<Finding>,
  door_changes: List<DoorChange>,
  doubts: List<Doubt>,
  doubted_additions: List<DoubtedAddition>,
}

// Room for room, the house has the plan's sizes, entrance and doors, and it has no other rooms.
pub spec fn matches_plan(site: Site, pairing: Pairing) -> Bool {
  pairing.covers(site) and has_planned_rooms(site, pairing) and has_planned_doors(site, pairing)
}

spec fn has_planned_rooms(site: Site, pairing: Pairing) -> Bool {
  (every planned, built in pairing.built {
    built is :whole(measured)
      and site.has_size_of(planned, measured)
      and not site.plan.is_joined(planned)
  }) and every owner in pairing.planned_as { owner is not none }
}

spec fn has_planned_doors(site: Site, pairing: Pairing) -> Bool {
  pairing.owner(site.survey.layout.entrance) == site.plan.layout.entrance
    and every a, first in pairing.built {
      every b, second in pairing.built {
        if first is :whole(from) and second is :whole(to) {
          site.plan.layout.is_door(a, b) == site.survey.layout.is_door(from, to)
        }
      }
    }
}

// Every planned room is paired with the room that's labeled with its name.
spec fn is_by_label(site: Site, pairing: Pairing) -> Bool {
  every drawn, name in site.plan.drawn.layout.names {
    pairing.built.get(site.plan.room_of[drawn]) is some(:whole(measured))
      and site.survey.layout.names.get(measured) is some(label)
      and unicode.name_key(label) == unicode.name_key(name)
  }
}

// The two rooms share a wall in the plan. One of the finding's measured rooms has a label that
// names them both, or has their joined size.
spec fn shows_removal(site: Site, finding: Finding, a: DrawnId, b: DrawnId) -> Bool {
  site.plan.is_inner_wall(a, b) and any measured in finding.measured {
    (site.labeled_as.get(measured) is some(named) and named.has(a) and named.has(b))
      or site.has_size_of(site.plan.room_of[a], measured)
  }
}

pub fn inspect(given: Site) -> Inspection {
  claim result.site.is_same_house(given)

  // Every planned and measured room appears in exactly one finding, and so does each joined room.
  claim every room in result.site.plan.room_of {
    result.findings.count(finding => finding.planned.has(room)) == 1
  }

  claim every room in 0..result.site.plan.rooms.size {
    result.findings.count(finding => finding.planned.has(room)) == 1
  }

  claim every room in 0..given.survey.rooms.size {
    result.findings.count(finding => finding.measured.has(room)) == 1
  }

  claim every finding in result.findings { findings.is_sound(result.site, result.pairing, finding) }
  claim every finding in result.findings {
    findings.follows_pairing(result.site, result.pairing, finding)
  }

  claim every finding in result.findings {
    findings.has_its_kind(result.site, result.pairing, finding)
  }

  claim every finding in result.findings { finding.has_its_walls_rooms() }
  claim every finding in result.findings { walls.are_consistent(finding.walls) }
  claim findings.misses_no_wall(result.site, result.pairing, result.findings)
  claim doors.are_the_changes(result.site, result.pairing, result.door_changes)

  // A house passes just when nothing in it differs from the plan.
  claim (result.departure_count() == 0) == matches_plan(result.site, result.pairing)

  // One that was built to its plan, and whose rooms all have the plan's names, always passes.
  claim every truth: Pairing {
    if matches_plan(given, truth) and is_by_label(given, truth) { result.departure_count() == 0 }
  }

  // A wall is only reported as removed on evidence, and then the house doesn't pass.
  claim every finding in result.findings {
    every wall in result.site.plan.removed_walls(finding.planned) {
      shows_removal(result.site, finding, wall.0, wall.1)
        and finding.kind is :removed_wall
        and result.departure_count() > 0
    }
  }

  // A room that was measured under the plan's name and at its planned size is never joined.
  claim every drawn, name in given.plan.drawn.layout.names {
    every measured, label in given.survey.layout.names {
      outline = given.plan.drawn.rooms[drawn].outline()
      if unicode.name_key(label) == unicode.name_key(name)
          and sizing.is_within(outline, given.survey.rooms[measured], given.tolerances.side) {
        not result.site.plan.is_joined(result.site.plan.room_of[drawn])
      }
    }
  }

  // A room with a plus label shares a finding with each room that the label names.
  claim every measured, named in result.site.labeled_as {
    every drawn in named {
      every finding in result.findings {
        finding.planned.has(result.site.plan.room_of[drawn]) == finding.measured.has(measured)
      }
    }
  }

  // An addition is never passed off as half of a room that still has its planned size.
  claim every planned, built in result.pairing.built {
    result.site.hides_no_addition(planned, built)
  }

  // A room that could be a part of two rooms, and opens into just one, is never given to the other,
  // unless that door may be the plan's own. Such a door never takes it from a room that it fills.
  claim parts.follow_doors(result.site, result.pairing)

  // A room that's labeled with a planned room's name is that room or a part of it. They share a
  // finding, and there's no doubt about it.
  claim every drawn, name in given.plan.drawn.layout.names {
    every measured, label in given.survey.layout.names {
      planned = result.site.plan.room_of[drawn]
      if unicode.name_key(label) == unicode.name_key(name) {
        result.pairing.built[planned].has(measured)
          and (every finding in result.findings {
            finding.planned.has(planned) == finding.measured.has(measured)
          })
          and (every doubt in result.doubts {
            doubt.room != planned and not doubt.lookalikes.has(planned)
          })
      }
    }
  }

  (site, pairs) = stages.join_and_pair(given)
  found = findings.explain(site, pairs).sorted_by(finding => Int(finding.kind))
  door_changes = doors.changes(site, pairs)
  proof rooms_pass_if_planned(site, pairs, found)
  proof doors_pass_if_planned(site, pairs, door_changes)
  proof labels_settle_a_match(site, pairs)
  proof labels_leave_nothing_to_join(given)
  proof labels_share_findings(site, pairs, found)
  proof joins_have_evidence(site, pairs, found)
  proof named_rooms_stay_apart(site)
  Inspection {
    findings: found,
    doubts: exchanges.doubts(site, pairs, departed_rooms(site, found, door_changes)),
    doubted_additions: exchanges.doubted_additions(site, pairs),
    door_changes,
    pairing: pairs,
    site,
  }
}

// Lists the planned rooms that have a departure or have lost a door, each once.
fn departed_rooms(site: Site, found: [Finding], door_changes: [DoorChange]) -> List<RoomId> {
  var rooms = found.filter(finding => finding.is_departure()).flat_map(finding => finding.planned)
  for change in door_changes {
    :removed(a, b) = change else continue
    rooms.push_unique(site.plan.room_of[a])
    rooms.push_unique(site.plan.room_of[b])
  }

  rooms
}

pub fn Inspection.departure_count(self) -> Int {
  @findings.count(finding => finding.is_departure()) + @door_changes.size
}
