// Why a house has no departures just when it matches its plan, and rooms are only joined on
// evidence.
part of inspection

proof fn rooms_pass_if_planned(site: Site, pairing: Pairing, found: [Finding]) {
  require pairing.covers(site)
  require every room in 0..site.plan.rooms.size {
    found.count(finding => finding.planned.has(room)) == 1
  }

  require every room in 0..site.survey.rooms.size {
    found.count(finding => finding.measured.has(room)) == 1
  }

  require every finding in found { findings.is_sound(site, pairing, finding) }
  require every finding in found { findings.follows_pairing(site, pairing, finding) }
  require every finding in found { findings.has_its_kind(site, pairing, finding) }
  claim (found.count(finding => finding.is_departure()) == 0) == has_planned_rooms(site, pairing)

  if has_planned_rooms(site, pairing) {
    prove every finding in found { not finding.is_departure() } by {
      prove if finding.walls.size > 0 { walls.is_borne_out(site, pairing, finding.walls[0]) }
    }
  }
}

proof fn doors_pass_if_planned(site: Site, pairing: Pairing, changes: [DoorChange]) {
  require pairing.covers(site) and doors.are_the_changes(site, pairing, changes)
  claim if has_planned_rooms(site, pairing) {
    (changes.size == 0) == has_planned_doors(site, pairing)
  }

  if not has_planned_rooms(site, pairing) { return }

  if changes.size == 0 {
    prove not doors.is_real(site, pairing, :moved_entrance)
    prove every a, first in pairing.built {
      every b, second in pairing.built {
        if first is :whole(from) and second is :whole(to) {
          not doors.is_real(site, pairing, :added(from, to))
            and not doors.is_real(site, pairing, :added(to, from))
        }
      }
    }

    prove every a in 0..site.plan.room_of.size {
      every b in 0..site.plan.room_of.size { not doors.is_real(site, pairing, :removed(a, b)) }
    }

    prove has_planned_doors(site, pairing)
  } else {
    prove doors.is_real(site, pairing, changes[0])
    prove not has_planned_doors(site, pairing)
  }
}

proof fn labels_give_the_pins(site: Site, truth: Pairing) {
  require truth.covers(site) and is_by_label(site, truth)
  claim every planned, built in truth.built {
    built is :whole(measured) and site.pin_of[planned] == measured
  } by {
    first = site.plan.members[planned][0]
    prove site.plan.members[planned].has(first) and site.plan.room_of[first] == planned
  }
}

// A labeled room that has its planned size can't be a part, so it has to be the whole.
proof fn labels_settle_a_match(site: Site, chosen: Pairing) {
  require chosen.is_allowed(site)
  claim every truth: Pairing {
    if matches_plan(site, truth) and is_by_label(site, truth) { matches_plan(site, chosen) }
  } by {
    labels_give_the_pins(site, truth)
    prove every measured, owner in truth.planned_as { chosen.planned_as[measured] == owner } by {
      prove owner is some(planned)
        and truth.built[planned].has(measured)
        and chosen.built[planned].has(measured)
    }
  }
}

// If every room has the plan's name and size, each is that room alone.
proof fn labels_leave_nothing_to_join(site: Site) {
  claim every truth: Pairing {
    if matches_plan(site, truth) and is_by_label(site, truth) { not joins.has_room_to_join(site) }
  } by {
    labels_give_the_pins(site, truth)
    prove every measured, owner in truth.planned_as { site.is_past_joining(measured) } by {
      prove owner is some(planned) and truth.built[planned].has(measured)
    }
  }
}

proof fn labels_share_findings(site: Site, pairing: Pairing, found: [Finding]) {
  require pairing.is_allowed(site)
  require every finding in found { findings.follows_pairing(site, pairing, finding) }
  claim every measured, named in site.labeled_as {
    every drawn in named {
      every finding in found {
        finding.planned.has(site.plan.room_of[drawn]) == finding.measured.has(measured)
      }
    }
  }
}

// A joined room has a pinned room, which is in its finding.
proof fn joins_have_evidence(site: Site, pairing: Pairing, found: [Finding]) {
  require pairing.is_allowed(site)
  require every finding in found { findings.is_sound(site, pairing, finding) }
  require every finding in found { findings.follows_pairing(site, pairing, finding) }
  claim every finding in found {
    every a: DrawnId, b: DrawnId {
      if site.plan.is_inner_wall(a, b) and finding.planned.has(site.plan.room_of[a]) {
        shows_removal(site, finding, a, b) and finding.kind is :removed_wall
      }
    }
  } by {
    planned = site.plan.room_of[a]
    prove site.plan.members[planned].has(a) and site.plan.members[planned].has(b)
    prove site.pin_of[planned] is some(measured)
      and pairing.built[planned].has(measured)
      and finding.measured.has(measured)
  }
}

proof fn named_rooms_stay_apart(site: Site) {
  claim every drawn, name in site.plan.drawn.layout.names {
    every measured, label in site.survey.layout.names {
      outline = site.plan.drawn.rooms[drawn].outline()
      if layout.is_same_name(name, label)
          and sizing.is_within(outline, site.survey.rooms[measured], site.tolerances.side) {
        not site.plan.is_joined(site.plan.room_of[drawn])
      }
    }
  } by {
    members = site.plan.members[site.plan.room_of[drawn]]
    prove if members.size > 1 {
      members.has(members[0]) and members.has(members[1]) and members[0] != members[1]
    }
  }
}
