// Pairs rooms by size and connection. It's a beam search: it walks through the plan from the
// entrance, and after each room keeps the cheapest few hundred pairings so far. So a choice between
// rooms of one size can still be decided by what's found behind them. It's the first of the
// stages in stages.stet, and runs none of the others.
import ./costs
import ./layout { RoomId }
import ./lookahead { Lookahead }
import ./pairing { Pairing }
import ./scoring { Score }
import ./site { Built, Join, Site }
import ./sizing

const beam_width = 256
const shortlist_size = 4 * beam_width  // This leaves room for dropping equivalent attempts.

// `join` is a position among the joins that the search may make.
data Choice { built: Built, score: Score, join: Size? = none }

// Of the rooms of a join, only the first to be visited is in `pairing`. All are in `join_of`.
pub type Attempt {
  pub readonly pairing: Pairing,
  pub readonly join_of: List<Size?>,  // By planned room.
  score: Score,
}

// An attempt with one more room paired, which is only copied out if it stays in the beam.
data Extension { attempt: Size, built: Built, join: Size?, score: Score }

// Returns the cheapest pairing that the beam finds without making a join.
pub fn cheapest(site: Site) -> Pairing {
  claim result.is_allowed(site)

  // Moved walls only show once the rooms on both sides are paired, so they're weighed last.
  best = attempts(site, []).min_by(attempt => scoring.of_house(site, attempt.pairing))
    else panic("any room may be missing or be the room with its name, so the beam is never empty")
  best.pairing
}

// Returns the cheapest ways to pair the whole plan, which may use any of these joins.
pub fn attempts(site: Site, joins: [Join]) -> List<Attempt> {
  claim if joins.is_empty() {
    every attempt in result { attempt.pairing.is_allowed(site) }
  }

  ahead = Lookahead(site, joins)
  join_of: List<Size?> = List.filled(site.plan.rooms.size, none)
  var beam: List<Attempt> = [Attempt { pairing: Pairing(site), join_of, score: Score {} }]
  var is_visited = List.filled(site.plan.rooms.size, false)
  route = site.plan.layout.walk()
  for step, planned in route {
    // The walk visits every room, and every attempt pairs the visited rooms as the rules allow.
    invariant every room in route[..step] { is_visited.get(room) == true }
    invariant if joins.is_empty() {
      every attempt in beam { is_allowed_so_far(site, attempt, is_visited, none) }
    }

    choices = (
      choices_for(site, ahead, planned) + join_choices(site, ahead, joins, is_visited, planned)
    ).sorted_by(choice => choice.score)
    extensions = shortlist(site, joins, beam, is_visited, planned, choices)
    is_visited[planned] = true
    beam = next_beam(site, joins, beam, is_visited, planned, extensions)
  }

  beam
}

// Nothing is joined, and the visited rooms are paired as the rules allow, except for one that's
// about to be paired.
spec fn is_allowed_so_far(site: Site, attempt: Attempt, is_visited: [Bool], next: RoomId?) -> Bool {
  attempt.pairing.covers(site)
    and (every join in attempt.join_of { join is none })
    and every planned, built in attempt.pairing.built {
      if is_visited.get(planned) == true and planned != next { site.allows(planned, built) }
    }
}

// Returns the cheapest ways to pair one more room, in order.
fn shortlist(
  site: Site,
  joins: [Join],
  beam: [Attempt],
  is_visited: [Bool],
  planned: RoomId,
  choices: [Choice],
) -> List<Extension> {
  proved require if joins.is_empty() {
    every choice in choices { choice.join is none and site.allows(planned, choice.built) }
  }

  claim if joins.is_empty() {
    every extension in result {
      extension.join is none and site.allows(planned, extension.built)
    }
  }

  var best = List<Extension>()
  for index, attempt in beam {
    (to_beat, size_before) = (best.get(shortlist_size - 1)?.score, best.size)
    promised = attempt.join_of[planned]
    for choice in choices {
      if to_beat is some(last) and attempt.score.cost + choice.score.cost > last.cost { break }

      if promised is none {
        if not attempt.pairing.is_free(choice.built) { continue }
        if choice.join is some(join) and not attempt.can_make(joins[join], is_visited) { continue }
      } else if choice.join != promised {
        continue
      }

      var score = attempt.score.plus(choice.score)
      score.cost += costs.lost_door * lost_doors(site, joins, attempt, is_visited, planned, choice)
      if to_beat is some(last) and score >= last { continue }

      best.push(Extension { attempt: index, built: choice.built, join: choice.join, score })
    }

    if best.size == size_before { continue }

    best.sort_by(extension => extension.score)
    best.truncate(shortlist_size)
  }

  best
}

// The join's planned rooms are all still to be paired.
fn Attempt.can_make(self, join: Join, is_visited: [Bool]) -> Bool {
  join.rooms.all(room => not is_visited[room] and @join_of[room] is none)
}

// Attempts that only differ in the order of unchanged rooms, all of whose doors have been tried,
// will fare the same from here on. Only the best of those is kept, or they'd fill the beam.
fn next_beam(
  site: Site,
  joins: [Join],
  beam: [Attempt],
  is_visited: [Bool],
  planned: RoomId,
  extensions: [Extension],
) -> List<Attempt> {
  proved require if joins.is_empty() {
    every extension in extensions {
      extension.join is none and site.allows(planned, extension.built)
    }
  }

  proved require if joins.is_empty() {
    every attempt in beam { is_allowed_so_far(site, attempt, is_visited, planned) }
  }

  claim if joins.is_empty() {
    every attempt in result { is_allowed_so_far(site, attempt, is_visited, none) }
  }

  is_finished = site.plan.layout.neighbors.map(rooms => rooms.all(room => is_visited[room]))
  var kept = List<Attempt>(), seen = Set<List<Role>>()
  for extension in extensions {
    var pairing = beam[extension.attempt].pairing, join_of = beam[extension.attempt].join_of
    if join_of[planned] is none { pairing.pair(planned, extension.built) }
    if extension.join is some(join) {
      for room in joins[join].rooms { join_of[room] = join }
    }

    attempt = Attempt { pairing, join_of, score: extension.score }
    if seen.add(roles(site, attempt, is_finished)) { kept.push(attempt) }
    if kept.size == beam_width { break }
  }

  kept
}

// What a measured room still means for the rest of the search. It's spent if it has the size of its
// planned room, and all of that room's doors have been tried.
type Role = free | spent | stands_for(RoomId) | joins(Size)

fn roles(site: Site, attempt: Attempt, is_finished: [Bool]) -> List<Role> {
  List.filled_by(site.survey.rooms.size, measured => {
    planned = attempt.pairing.planned_as[measured] else return Role.free
    if attempt.join_of[planned] is some(join) { return Role.joins(join) }

    is_spent = is_finished[planned]
      and sizing.has_planned_size(
        site.plan.rooms[planned],
        site.survey.rooms[measured],
        site.tolerances,
      )
    if is_spent { Role.spent } else { Role.stands_for(planned) }
  })
}

// Counts the planned doors that this choice shows to be gone. A missing room loses all of its doors
// at once, so that it doesn't look cheap until its neighbors have been visited.
fn lost_doors(
  site: Site,
  joins: [Join],
  attempt: Attempt,
  is_visited: [Bool],
  planned: RoomId,
  choice: Choice,
) -> Int {
  built = choice.built
  site.plan.layout.neighbors[planned].count(neighbor => {
    if not is_visited[neighbor] { return built is :missing }
    if attempt.join_of[neighbor] is some(join) {
      return join != choice.join and not site.connects(built, :whole(joins[join].measured))
    }

    other = attempt.pairing.built[neighbor]
    other is not :missing and not site.connects(built, other)
  })
}

// Lists all that a planned room could have been built as, whatever walls moved.
fn choices_for(site: Site, ahead: Lookahead, planned: RoomId) -> List<Choice> {
  claim every choice in result { choice.join is none and site.allows(planned, choice.built) }

  var candidates: List<Built> = [:missing]
  for measured in 0..site.survey.rooms.size {
    candidates.push(:whole(measured))
    for earlier in 0..measured { candidates.push(:divided(earlier, measured)) }
  }

  candidates.filter_map(built => {
    score = try scoring.of_room(site, planned, built)
    if site.needs_walls(planned, built) { return none }
    Choice { built, score: Score { ..score, cost_ahead: ahead.around(site, planned, built) } }
  })
}

// Lists the joins that include a planned room. A join is paid for at the first of its rooms.
fn join_choices(
  site: Site,
  ahead: Lookahead,
  joins: [Join],
  is_visited: [Bool],
  planned: RoomId,
) -> List<Choice> {
  claim result.size <= joins.size

  var choices = List<Choice>()
  for index, join in joins {
    if not join.rooms.has(planned) { continue }

    built = Built.whole(join.measured)
    var score = if join.rooms.any(room => is_visited[room]) {
      Score {}
    } else {
      scoring.of_join(site, join)
    }

    score.cost_ahead = ahead.beside(site, site.plan.layout.next_to(join.rooms), built)
    choices.push(Choice { built, score, join: index })
  }

  choices
}
