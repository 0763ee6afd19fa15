// Estimates how well the rooms around a planned room match those around a measured one. Where many
// rooms are the same size, there are more equally cheap pairings than a search can keep, and this
// tells it which of them are likely to stay cheap.
import ./costs
import ./layout { RoomId }
import ./site { Built, Join, Site }

const doors_ahead = 5
const no_match = costs.missing_room + costs.lost_door
const misplaced = 100

// By planned room and then by measured room: the cost of that pair, and a share of its neighbors'.
pub type Lookahead { estimates: List<List<Int>> }

pub fn Lookahead.new(site: Site, joins: [Join]) -> Lookahead {
  // A pin says which room is which even if it's too many doors ahead to be seen. So a pair should
  // also be equally far from each pinned room.
  pinned = site.pinned_to.filter_map(planned => planned)
  drawn = site.plan.layout.doors_away(pinned)
  found = site.survey.layout.doors_away(pinned.filter_map(planned => site.pin_of[planned]))
  var own = for_each_pair(site, (planned, measured) => {
    cost = costs.of_room(site, planned, :whole(measured)) else return no_match
    if drawn[planned] == found[measured] { cost } else { cost + misplaced }
  })

  for join in joins {
    for planned in join.rooms { own[planned][join.measured] = 0 }
  }

  var ahead = Lookahead { estimates: own }
  for _ in 1..doors_ahead {
    estimates = for_each_pair(site, (planned, measured) => {
      own[planned][measured] + ahead.around(site, planned, :whole(measured)).ceil_div(2)
    })

    ahead = Lookahead { estimates }
  }

  ahead
}

fn for_each_pair(site: Site, estimate: fn(RoomId, RoomId) -> Int) -> List<List<Int>> {
  List.filled_by(site.plan.rooms.size, planned => {
    List.filled_by(site.survey.rooms.size, measured => estimate(planned, measured))
  })
}

// The average cost of a planned room's neighbors, if each could take its best match next to
// `built`.
pub fn Lookahead.around(self, site: Site, planned: RoomId, built: Built) -> Int {
  @beside(site, site.plan.layout.neighbors[planned], built)
}

pub fn Lookahead.beside(self, site: Site, neighbors: [RoomId], built: Built) -> Int {
  if neighbors.is_empty() { return 0 }

  nearby = costs.rooms_next_to(site, built)
  total = neighbors.sum(neighbor => {
    var best = no_match
    for measured in nearby { best = min(best, @estimates[neighbor][measured]) }
    best
  })

  total.ceil_div(neighbors.size)
}
