// Pairs rooms by size and connection. It's a beam search: it walks through the plan from the
// entrance, and after each room keeps the cheapest few hundred pairings so far. So a choice between
// rooms of one size can still be settled by what's found behind them.
import ./costs
import ./exchanges
import ./layout { RoomId }
import ./lookahead { Lookahead }
import ./pairing { Pairing }
import ./scoring { Score }
import ./site { Built, Site }

const beam_width = 256

data Choice { built: Built, score: Score }
data Attempt { pairing: Pairing, score: Score }

// An attempt with one more room paired, which is only copied out if it stays in the beam.
data Extension { attempt: Size, built: Built, score: Score }

pub fn pair_rooms(site: Site) -> Pairing {
  ahead = Lookahead(site)
  var beam: List<Attempt> = [Attempt { pairing: Pairing(site), score: Score {} }]
  var is_visited = List.filled(site.plan.rooms.size, false)
  for planned in site.plan.layout.walk() {
    beam = extend(site, beam, is_visited, planned, choices_for(site, ahead, planned))
    is_visited[planned] = true
  }

  // Moved walls only show once the rooms on both sides are paired, so they're weighed last.
  best = beam.min_by(attempt => scoring.of_house(site, attempt.pairing))
    else panic("any room may be missing, so the beam is never empty")
  exchanges.improve(site, best.pairing)
}

fn extend(
  site: Site,
  beam: [Attempt],
  is_visited: [Bool],
  planned: RoomId,
  choices: [Choice],
) -> List<Attempt> {
  var best = List<Extension>()
  for index, attempt in beam {
    cost_to_beat = best.get(beam_width - 1)?.score.cost
    for choice in choices {
      var score = attempt.score.plus(choice.score)
      if cost_to_beat is some(cost) and score.cost > cost { break }
      if not attempt.pairing.is_free(choice.built) { continue }

      score.cost += costs.lost_door
        * lost_doors(site, attempt.pairing, is_visited, planned, choice.built)
      best.push(Extension { attempt: index, built: choice.built, score })
    }

    best.sort_by(extension => extension.score)
    best.truncate(beam_width)
  }

  best.map(extension => {
    var pairing = beam[extension.attempt].pairing
    pairing.pair(planned, extension.built)
    Attempt { pairing, score: extension.score }
  })
}

// Counts the planned doors that this choice shows to be gone. A missing room loses all of its doors
// at once, so that it doesn't look cheap until its neighbors have been visited.
fn lost_doors(
  site: Site,
  pairing: Pairing,
  is_visited: [Bool],
  planned: RoomId,
  built: Built,
) -> Int {
  site.plan.layout.neighbors[planned].count(neighbor => {
    if not is_visited[neighbor] { return built is :missing }
    other = pairing.built[neighbor]
    other is not :missing and not site.connects(built, other)
  })
}

// Lists all that a planned room could have been built as, cheapest first.
fn choices_for(site: Site, ahead: Lookahead, planned: RoomId) -> List<Choice> {
  var candidates: List<Built> = [:missing]
  for measured in 0..site.survey.rooms.size {
    candidates.push(:whole(measured))
    for earlier in 0..measured { candidates.push(:divided(earlier, measured)) }
  }

  choices = candidates.filter_map(built => {
    score = try scoring.of_room(site, planned, built)
    Choice { built, score: Score { ..score, cost_ahead: ahead.around(site, planned, built) } }
  })

  choices.sorted_by(choice => choice.score)
}
