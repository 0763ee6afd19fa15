// Tries a finished pairing with two rooms the other way around.
import ./costs
import ./layout { RoomId }
import ./pairing { Pairing }
import ./readings
import ./scoring
import ./site { Built, Site }
import ./sizing

// In a row of equal bedrooms, sizes and doors can't say which one grew and which one shrank. This
// puts the two side by side, where a moved wall explains them.
pub fn improve(site: Site, take pairing: Pairing) -> Pairing {
  proved require pairing.is_allowed(site)
  claim result.is_allowed(site)

  var best = pairing, best_score = scoring.of_house(site, best)
  loop {
    score_at_start = best_score
    for b in 0..best.built.size {
      for a in 0..b {
        trial = plausible_exchange(site, best, a, b) else continue
        score = scoring.of_house(site, trial)
        if score < best_score {
          best = trial
          best_score = score
        }
      }
    }

    if best_score == score_at_start { return best }
  }
}

// A planned room's departure could just as well be in one of its lookalikes.
pub data Doubt { room: RoomId, lookalikes: List<RoomId> }

pub spec fn is_about_unpinned_rooms(site: Site, doubt: Doubt) -> Bool {
  not site.has_pin(doubt.room) and every room in doubt.lookalikes { not site.has_pin(room) }
}

pub fn doubts(site: Site, pairing: Pairing, departed: [RoomId]) -> List<Doubt> {
  proved require pairing.is_allowed(site)
  claim every doubt in result { is_about_unpinned_rooms(site, doubt) }

  chosen = scoring.of_house(site, pairing)
  var found = List<Doubt>()
  for index, room in departed {
    var lookalikes = List<RoomId>()
    for other in 0..pairing.built.size {
      invariant every lookalike in lookalikes {
        not site.has_pin(room) and not site.has_pin(lookalike)
      }

      if departed[..index].has(other) or pairing.built[other] == pairing.built[room] { continue }

      trial = plausible_exchange(site, pairing, room, other) else continue
      score = scoring.of_house(site, trial)
      if score.cost <= chosen.cost + costs.negligible { lookalikes.push(other) }
    }

    if not lookalikes.is_empty() { found.push(Doubt { room, lookalikes }) }
  }

  found
}

// Any of these measured rooms could be the addition, in place of the one that's reported.
pub data DoubtedAddition { reported: RoomId, lookalikes: List<RoomId> }

pub fn doubted_additions(site: Site, pairing: Pairing) -> List<DoubtedAddition> {
  chosen = scoring.of_house(site, pairing)
  var found = List<DoubtedAddition>()
  for reported, owner in pairing.planned_as {
    if owner is not none { continue }

    var lookalikes = List<RoomId>()
    for other in 0..pairing.planned_as.size {
      if could_be_joined_instead(site, pairing, reported, other) { lookalikes.push(other) }

      trial = plausible_stand_in(site, pairing, reported, other) else continue
      score = scoring.of_house(site, trial)
      if score.cost <= chosen.cost + costs.negligible { lookalikes.push(other) }
    }

    if not lookalikes.is_empty() { found.push(DoubtedAddition { reported, lookalikes }) }
  }

  found
}

// Once rooms are found to be joined, no other measured room has a cost as them. So this compares
// the addition's size and doors with those of the unlabeled room that was taken.
fn could_be_joined_instead(site: Site, pairing: Pairing, addition: RoomId, other: RoomId) -> Bool {
  planned = site.pinned_to[other] else return false
  found = site.survey.layout
  site.labeled_as[other].is_empty()
    and sizing.has_planned_size(
      site.plan.rooms[planned],
      site.survey.rooms[addition],
      site.tolerances,
    )
    and other != found.entrance
    and found.neighbors[addition].size == found.neighbors[other].size
    and lost_doors(site, pairing.rebuilt(planned, :whole(addition)), planned)
      <= lost_doors(site, pairing, planned)
}

// Puts an addition in a measured room's place, which makes that one the addition.
fn plausible_stand_in(site: Site, pairing: Pairing, addition: RoomId, other: RoomId) -> Pairing? {
  planned = try pairing.planned_as[other]
  built = match pairing.built[planned] {
    :divided(a, b) => Built.divided(if a == other { b } else { a }, addition)
    else => Built.whole(addition)
  }

  trial = pairing.rebuilt(planned, built)
  if is_plausible(site, pairing, trial, [planned]) { trial } else { none }
}

// A pinned room is never exchanged, since it has no cost as any other room.
fn plausible_exchange(site: Site, pairing: Pairing, a: RoomId, b: RoomId) -> Pairing? {
  proved require pairing.is_allowed(site)
  claim if result is some(trial) {
    trial.is_allowed(site) and (a == b or not (site.has_pin(a) or site.has_pin(b)))
  }

  trial = pairing.exchanged(a, b)
  if is_plausible(site, pairing, trial, [a, b]) { trial } else { none }
}

// Scoring a whole house is slow, so this passes over a trial that costs its changed rooms more than
// a moved wall would win back.
fn is_plausible(site: Site, pairing: Pairing, trial: Pairing, changed: [RoomId]) -> Bool {
  claim if result {
    every room in changed { site.allows(room, trial.built[room]) }
  }

  var extra = 0
  for room in changed {
    after = cost_with_doors(site, trial, room) else return false
    before = cost_with_doors(site, pairing, room) else panic("rooms are only paired if they can be")
    extra += after - before
  }

  extra <= 2 * costs.explained_side_refund and readings.are_borne_out(site, trial)
}

fn cost_with_doors(site: Site, pairing: Pairing, planned: RoomId) -> Int? {
  (try costs.of_room(site, planned, pairing.built[planned]))
    + costs.lost_door * lost_doors(site, pairing, planned)
}

fn lost_doors(site: Site, pairing: Pairing, planned: RoomId) -> Int {
  neighbors = site.plan.layout.neighbors[planned]
  neighbors.count(neighbor => not site.connects(pairing.built[planned], pairing.built[neighbor]))
}
