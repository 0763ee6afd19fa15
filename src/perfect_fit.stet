// Finds a pairing in which nothing has changed, if there is one. The beam search can miss it among
// many rooms of nearly one size, and would then accuse a house that was built to its plan.
//
// This search leaves nothing out. It stays quick because fixing a room, such as a hall, cuts the
// rest into wings with no door between them, and each wing can be fitted by itself.
import graph { Network }
import ./doors
import ./layout { Layout, RoomId }
import ./pairing { Pairing }
import ./site { Site }
import ./sizing

data Pair { planned: RoomId, measured: RoomId }

// By room and then by room: the fewest doors between the two.
pub data Distances { drawn: List<List<Int?>>, found: List<List<Int?>> }

pub fn Distances.new(site: Site) -> Distances {
  (drawn, found) = (site.plan.layout, site.survey.layout)
  Distances { drawn: drawn.doors_away(drawn.rooms()), found: found.doors_away(found.rooms()) }
}

pub fn is_perfect(site: Site, pairing: Pairing) -> Bool {
  claim if result and pairing.covers(site) { pairing.is_allowed(site) and pairing.is_undivided() }

  for planned, built in pairing.built {
    :whole(measured) = built else return false
    if not could_be(site, planned, measured) { return false }
  }

  not pairing.planned_as.has(none) and doors.changes(site, pairing).is_empty()
}

pub fn find(site: Site) -> Pairing? {
  claim if result is some(pairing) { pairing.is_allowed(site) and pairing.is_undivided() }

  if site.plan.rooms.size != site.survey.rooms.size { return none }

  rooms = List.filled_by(site.plan.rooms.size, room => RoomId(room))
  var pairing = Pairing(site)
  for pair in try fit_rooms(site, Distances(site), [], rooms, rooms) {
    pairing.pair(pair.planned, :whole(pair.measured))
  }

  if not is_perfect(site, pairing) { panic("rooms are only fitted where nothing has changed") }
  pairing
}

fn could_be(site: Site, planned: RoomId, measured: RoomId) -> Bool {
  (drawn, found) = (site.plan.layout, site.survey.layout)
  (planned == drawn.entrance) == (measured == found.entrance)
    and drawn.neighbors[planned].size == found.neighbors[measured].size
    and site.pins_allow(planned, :whole(measured))
    and sizing.has_planned_size(
      site.plan.rooms[planned],
      site.survey.rooms[measured],
      site.tolerances,
    )
}

// Pairs off all of these rooms, in a way that agrees with the fixed pairs.
fn fit_rooms(
  site: Site,
  distances: Distances,
  fixed: [Pair],
  planned: [RoomId],
  measured: [RoomId],
) -> List<Pair>? {
  drawn = wings(site.plan.layout, planned)
  found = wings(site.survey.layout, measured)
  if drawn.map(wing => wing.size).sorted() != found.map(wing => wing.size).sorted() { return none }

  // The measured wings are numbered after the planned ones.
  var fits = Map<(Int, Int), List<Pair>>()
  for a, drawn_wing in drawn {
    for b, found_wing in found {
      if fit_wing(site, distances, fixed, drawn_wing, found_wing) is some(pairs) {
        fits[(a, drawn.size + b)] = pairs
      }
    }
  }

  network = Network.undirected(drawn.size + found.size, fits.keys())
    else panic("a fit joins two of the wings")
  var pairs = List<Pair>()
  for a, partner in network.maximum_matching()[..drawn.size] {
    pairs += fits.get((a, Int(try partner))) else panic("only wings that fit are matched")
  }

  pairs
}

// Fixes the room with the fewest candidates in each possible way, until the rest fit too.
fn fit_wing(
  site: Site,
  distances: Distances,
  fixed: [Pair],
  planned: [RoomId],
  measured: [RoomId],
) -> List<Pair>? {
  if planned.size != measured.size { return none }

  next = planned.min_by(room => {
    count = candidates(site, distances, fixed, room, measured).size
    (count, -site.plan.layout.neighbors[room].size)
  }) else panic("a wing has a room")

  for candidate in candidates(site, distances, fixed, next, measured) {
    pair = Pair { planned: next, measured: candidate }
    rest = fit_rooms(
      site,
      distances,
      fixed + [pair],
      planned.filter(room => room != next),
      measured.filter(room => room != candidate),
    )
    if rest is some(pairs) { return pairs + [pair] }
  }

  none
}

// The two rooms have to be equally far from each fixed pair, so they have the same doors to it.
fn candidates(
  site: Site,
  distances: Distances,
  fixed: [Pair],
  planned: RoomId,
  measured: [RoomId],
) -> List<RoomId> {
  measured.filter(room => {
    fixed.all(pair => {
      distances.drawn[planned][pair.planned] == distances.found[room][pair.measured]
    }) and could_be(site, planned, room)
  })
}

// Splits the rooms into groups that only connect through other rooms, if at all.
fn wings(layout: Layout, rooms: [RoomId]) -> List<List<RoomId>> {
  var left = Set.of(rooms), found = List<List<RoomId>>()
  for first in rooms {
    if not left.has(first) { continue }

    wing = graph.reachable([first], room => layout.neighbors[room].filter(next => left.has(next)))
    for room in wing { _ = left.swap_remove(room) }
    found.push(wing.keys())
  }

  found
}
