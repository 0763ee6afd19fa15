// Explains one room's gain and its neighbor's loss as a move of the wall between them.
import ./layout { RoomId }
import ./lengths { Length }
import ./pairing { Pairing }
import ./plan { Axis }
import ./site { Site }
import ./sizing { Change, Overlay }
import ./tolerances { Tolerances }

// A planned room on one side of a wall, and how it has to lie for that wall to have moved.
pub data Flank { room: RoomId, overlay: Overlay }

// `before` is to the west or the south of `after`.
pub data MovedWall { axis: Axis, before: Flank, after: Flank }

pub fn MovedWall.flank(self, room: RoomId) -> Flank? {
  if @before.room == room { @before } else if @after.room == room { @after } else { none }
}

pub spec fn MovedWall.borders(self, room: RoomId) -> Bool {
  @before.room == room or @after.room == room
}

// One room gained and the other lost more than a side's tolerance, and the two cancel out.
spec fn gain_matches_loss(gain: Change, loss: Change, tolerances: Tolerances) -> Bool {
  gain.least > tolerances.side
    and loss.most < -tolerances.side
    and gain.least <= -loss.least + tolerances.gain_against_loss
    and -loss.most <= gain.most + tolerances.gain_against_loss
}

// The two rooms share a wall in the plan, and changed by opposite amounts across it.
spec fn has_moved(site: Site, wall: MovedWall) -> Bool {
  before = wall.before.overlay.along(wall.axis)
  after = wall.after.overlay.along(wall.axis)
  site.plan.has_wall(wall.before.room, wall.after.room, wall.axis)
    and (gain_matches_loss(before, after, site.tolerances)
      or gain_matches_loss(after, before, site.tolerances))
}

// The flank's changes come from the measurements of the rooms that it's paired with. A room
// that has its planned size hasn't changed, though a quarter turn would make it seem to have.
spec fn is_measured(site: Site, pairing: Pairing, flank: Flank) -> Bool {
  pairing.built.get(flank.room) is some(built)
    and site.is_overlay(flank.room, built, flank.overlay)
    and not (built is :whole(measured) and site.has_size_of(flank.room, measured))
}

pub spec fn is_borne_out(site: Site, pairing: Pairing, wall: MovedWall) -> Bool {
  has_moved(site, wall)
    and is_measured(site, pairing, wall.before)
    and is_measured(site, pairing, wall.after)
}

// The room is undivided and out of tolerance, and this is an obvious way for it to lie: only one of
// its sides changed, or turning it would be no simpler.
spec fn is_obvious(site: Site, pairing: Pairing, flank: Flank) -> Bool {
  room = site.plan.rooms.get(flank.room) else return false
  some(:whole(measured)) = pairing.built.get(flank.room) else return false
  sides = site.survey.rooms.get(measured) else return false
  overlay = flank.overlay
  is_measured(site, pairing, flank)
    and (overlay.changed_sides(site.tolerances) == 1 or every other: Overlay {
      if sizing.is_whole_overlay(room, sides, other) {
        other.changed_sides(site.tolerances) == 2 and other.distance() >= overlay.distance()
      }
    })
}

// The measurements plainly show that this wall moved.
pub spec fn is_evident(site: Site, pairing: Pairing, wall: MovedWall) -> Bool {
  has_moved(site, wall)
    and is_obvious(site, pairing, wall.before)
    and is_obvious(site, pairing, wall.after)
}

// A reported wall accounts for itself, and for one whose room it has already explained, from the
// room's other end or as lying the other way.
pub spec fn MovedWall.accounts_for(self, wall: MovedWall) -> Bool {
  self == wall
    or (@axis == wall.axis and (@after.room == wall.before.room or @before.room == wall.after.room))
    or lies_otherwise(@before, wall.before)
    or lies_otherwise(@before, wall.after)
    or lies_otherwise(@after, wall.before)
    or lies_otherwise(@after, wall.after)
}

// No room lies two ways, and no change in a room is put down to both of its ends.
pub spec fn are_consistent(moved: [MovedWall]) -> Bool {
  every a in moved {
    every b in moved { a == b or not a.accounts_for(b) }
  }
}

spec fn lies_otherwise(a: Flank, b: Flank) -> Bool { a.room == b.room and a.overlay != b.overlay }

// How far two changes certainly are from canceling out.
fn gap(a: Change, b: Change) -> Length {
  total = Change { least: a.least + b.least, most: a.most + b.most }
  total.distance()
}

fn are_opposite(a: Change, b: Change, tolerances: Tolerances) -> Bool {
  a.exceeds(tolerances)
    and b.exceeds(tolerances)
    and (a.least > 0) != (b.least > 0)
    and gap(a, b) <= tolerances.gain_against_loss
}

// A room lies only one way, and a change in one of its sides can't be put down to both of its ends.
pub fn MovedWall.contradicts(self, other: MovedWall) -> Bool {
  is_other_end = @before.room == other.after.room or @after.room == other.before.room
  (@axis == other.axis and is_other_end) or other.turns(@before) or other.turns(@after)
}

fn MovedWall.turns(self, flank: Flank) -> Bool {
  @flank(flank.room) is some(own) and own.overlay != flank.overlay
}

spec fn misses_none(site: Site, pairing: Pairing, moved: [MovedWall]) -> Bool {
  every wall: MovedWall {
    if is_evident(site, pairing, wall) {
      any found in moved { found.accounts_for(wall) }
    }
  }
}

// This is much quicker than `find_moved`, and near enough for ranking pairings.
pub fn guess_moved(site: Site, pairing: Pairing) -> List<MovedWall> {
  choose(site, pairing, [], possible_walls(site, pairing))
}

// A wall that fits by chance can shut out the real ones. So each wall that was left out gets a turn
// at going first, and stays if that explains the house better.
pub fn find_moved(site: Site, pairing: Pairing) -> List<MovedWall> {
  claim every wall in result { is_borne_out(site, pairing, wall) }
  claim misses_none(site, pairing, result)
  claim are_consistent(result)

  possible = possible_walls(site, pairing)
  var best = choose(site, pairing, [], possible), least = misfit(site, pairing, best)
  loop {
    invariant every wall in best { is_borne_out(site, pairing, wall) }

    // Whichever choice is best so far came from `choose`, and so meets the claims.
    invariant misses_none(site, pairing, best) and are_consistent(best)

    at_start = least
    for next in possible {
      invariant misses_none(site, pairing, best) and are_consistent(best)

      if best.has(next) { continue }

      trial = choose(site, pairing, [next] + best[..], possible)
      left_over = misfit(site, pairing, trial)
      if left_over < least {
        best = trial
        least = left_over
      }
    }

    if least == at_start { return best }
  }
}

// What some moved walls leave to be desired. Each field only breaks ties in the one before it.
data Misfit { unexplained_sides: Int, changed_sides: Int, fewer_walls: Int, disagreement: Length }

Misfit is Ordered

fn misfit(site: Site, pairing: Pairing, moved: [MovedWall]) -> Misfit {
  var walls_of = List.filled(pairing.built.size, List<MovedWall>())
  for wall in moved {
    walls_of[wall.before.room].push(wall)
    walls_of[wall.after.room].push(wall)
  }

  var unexplained_sides = 0, changed_sides = 0
  for room, own_walls in walls_of {
    overlay = overlay_of(site, pairing, own_walls, room) else continue
    unexplained_sides += unexplained_axes(site, own_walls, Flank { room, overlay }).size
    changed_sides += overlay.changed_sides(site.tolerances)
  }

  disagreement = moved.sum(wall => {
    gap(wall.before.overlay.along(wall.axis), wall.after.overlay.along(wall.axis))
  })

  Misfit { unexplained_sides, changed_sides, fewer_walls: -moved.size, disagreement }
}

// Counts the sides that are out of tolerance, and that no moved wall explains.
pub fn unexplained_sides(site: Site, pairing: Pairing, moved: [MovedWall]) -> Int {
  misfit(site, pairing, moved).unexplained_sides
}

// A room lies as its moved walls need it to, or else in the simplest way. It's none if it's
// missing.
pub fn overlay_of(site: Site, pairing: Pairing, moved: [MovedWall], room: RoomId) -> Overlay? {
  for wall in moved {
    if wall.flank(room) is some(flank) { return flank.overlay }
  }

  site.simplest_overlay(room, pairing.built[room])
}

// Lists the room's sides that are out of tolerance, unless a moved wall covers them.
pub fn unexplained_axes(site: Site, moved: [MovedWall], flank: Flank) -> List<Axis> {
  Axis.all.filter(axis => {
    flank.overlay.along(axis).exceeds(site.tolerances)
      and not moved.any(wall => wall.axis == axis and wall.flank(flank.room) == flank)
  })
}

// Takes the favored walls and then the possible ones, as far as they agree with those before them.
fn choose(
  site: Site,
  pairing: Pairing,
  favored: [MovedWall],
  possible: [MovedWall],
) -> List<MovedWall> {
  proved require every wall in favored { is_borne_out(site, pairing, wall) }
  proved require every wall in possible { is_borne_out(site, pairing, wall) }
  proved require has_the_evident(site, pairing, possible)
  claim every wall in result { is_borne_out(site, pairing, wall) }
  claim misses_none(site, pairing, result)
  claim are_consistent(result)

  var walls = favored + possible
  loop {
    // Walls are only taken away, and never an evident one.
    invariant every wall in walls { is_borne_out(site, pairing, wall) }
    invariant has_the_evident(site, pairing, walls)

    moved = without_contradictions(walls)
    flanks = moved.flat_map(wall => [wall.before, wall.after])
    rejected =
      flanks.last_where(flank => is_far_fetched(site, pairing, flank, moved)) else return moved
    walls.retain(wall => wall.before != rejected and wall.after != rejected)
  }
}

fn without_contradictions(walls: [MovedWall]) -> List<MovedWall> {
  proved require every wall in walls { wall.before.room != wall.after.room }
  claim are_consistent(result)
  claim every wall in result { walls.has(wall) }
  claim every wall in walls {
    any found in result { found.accounts_for(wall) }
  }

  var kept = List<MovedWall>()
  for wall in walls {
    if not kept.any(other => other == wall or wall.contradicts(other)) { kept.push(wall) }
  }

  kept
}

// Any oblong room seems to have gained on one side and lost on the other if it's given a quarter
// turn. So a wall may only rely on such a turn if walls explain both of those changes. The same
// goes for a division that needs walls.
fn is_far_fetched(site: Site, pairing: Pairing, flank: Flank, moved: [MovedWall]) -> Bool {
  claim if is_obvious(site, pairing, flank) { not result }

  if unexplained_axes(site, moved, flank).is_empty() { return false }

  simplest = site.simplest_overlay(flank.room, pairing.built[flank.room])
    else panic("a flank has an overlay")
  flank.overlay.needs_walls
    or extra_changes(site, pairing, flank) > 0
    or flank.overlay.distance() > simplest.distance() + site.tolerances.side * 2
}

spec fn has_the_evident(site: Site, pairing: Pairing, walls: [MovedWall]) -> Bool {
  every wall: MovedWall {
    if is_evident(site, pairing, wall) { walls.has(wall) }
  }
}

// Lists each wall that could have moved, for each way that its rooms could lie. The simplest come
// first, and then the farthest west or south. In a row of rooms that gained, lost, gained and lost,
// that favors the two outer walls, where the middle one would leave two rooms unexplained.
fn possible_walls(site: Site, pairing: Pairing) -> List<MovedWall> {
  claim every wall in result { is_borne_out(site, pairing, wall) }
  claim has_the_evident(site, pairing, result)

  flanks = changed_flanks(site, pairing)
  var possible = List<MovedWall>()
  for index, before in flanks {
    invariant every wall: MovedWall {
      if flanks[..index].has(wall.before) and flanks.has(wall.after) and has_moved(site, wall) {
        possible.has(wall)
      }
    }

    possible += flanks.filter_map(after => wall_between(site, before, after))
  }

  possible.sorted_by(wall => {
    (before, after) = (site.plan.rooms[wall.before.room], site.plan.rooms[wall.after.room])
    extra = extra_changes(site, pairing, wall.before) + extra_changes(site, pairing, wall.after)
    (extra, before.start(wall.axis), after.x, after.y)
  })
}

// How many more sides changed if the room lies this way than if it lies in the simplest.
fn extra_changes(site: Site, pairing: Pairing, flank: Flank) -> Int {
  simplest = site.simplest_overlay(flank.room, pairing.built[flank.room])
    else panic("a flank has an overlay")
  flank.overlay.changed_sides(site.tolerances) - simplest.changed_sides(site.tolerances)
}

fn wall_between(site: Site, before: Flank, after: Flank) -> MovedWall? {
  claim if result is some(wall) {
    has_moved(site, wall) and wall.before == before and wall.after == after
  }

  claim every wall: MovedWall {
    if wall.before == before and wall.after == after and has_moved(site, wall) { result == wall }
  }

  for axis in Axis.all {
    if site.plan.shares_wall(before.room, after.room, axis)
        and are_opposite(before.overlay.along(axis), after.overlay.along(axis), site.tolerances) {
      return MovedWall { axis, before, after }
    }
  }

  none
}

// The two rooms may be given in either order.
pub fn wall_beside(site: Site, a: Flank, b: Flank) -> MovedWall? {
  wall_between(site, a, b) else wall_between(site, b, a)
}

// Whether two rooms' changes could be opposite across a wall. If not, `find_moved` has no wall
// between them, and it's far slower to ask.
pub fn could_have_moved(site: Site, pairing: Pairing, a: RoomId, b: RoomId) -> Bool {
  flanks = site.overlays(a, pairing.built[a]).map(overlay => Flank { room: a, overlay })
  site.overlays(b, pairing.built[b]).any(overlay => {
    flanks.any(flank => wall_beside(site, flank, Flank { room: b, overlay }) is not none)
  })
}

// Lists each way that each room of a changed size could lie.
fn changed_flanks(site: Site, pairing: Pairing) -> List<Flank> {
  claim every flank in result { is_measured(site, pairing, flank) }
  claim every flank: Flank {
    if is_obvious(site, pairing, flank) { result.has(flank) }
  }

  var flanks = List<Flank>()
  for room, built in pairing.built {
    invariant every flank: Flank {
      if flank.room < room and is_obvious(site, pairing, flank) { flanks.has(flank) }
    }

    overlays = site.overlays(room, built)
    simplest = sizing.simplest(overlays, site.tolerances) else continue
    if simplest.changed_sides(site.tolerances) > 0 {
      flanks += overlays.map(overlay => Flank { room, overlay })
    }
  }

  flanks
}
