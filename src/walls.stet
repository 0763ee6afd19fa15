// Explains one room's gain and its neighbor's loss as a move of the wall between them.
import ./layout { RoomId }
import ./pairing { Pairing }
import ./plan { Axis }
import ./site { Site }
import ./sizing { Change, Overlay }
import ./tolerances { Tolerances }

// A planned room on one side of a wall, and how it has to lie for that wall to have moved.
pub data Flank { room: RoomId, overlay: Overlay }

// `before` is to the west or the south of `after`.
pub data MovedWall { axis: Axis, before: Flank, after: Flank }

pub fn MovedWall.flank(self, room: RoomId) -> Flank? {
  if @before.room == room { @before } else if @after.room == room { @after } else { none }
}

pub spec fn MovedWall.borders(self, room: RoomId) -> Bool {
  @before.room == room or @after.room == room
}

// One room gained and the other lost more than a side's tolerance, and the two cancel out.
spec fn gain_matches_loss(gain: Change, loss: Change, tolerances: Tolerances) -> Bool {
  gain.least > tolerances.side
    and loss.most < -tolerances.side
    and gain.least <= -loss.least + tolerances.gain_against_loss
    and -loss.most <= gain.most + tolerances.gain_against_loss
}

// The two rooms share a wall in the plan, and changed by opposite amounts across it.
spec fn has_moved(site: Site, wall: MovedWall) -> Bool {
  a = site.plan.rooms.get(wall.before.room) else return false
  b = site.plan.rooms.get(wall.after.room) else return false
  before = wall.before.overlay.along(wall.axis)
  after = wall.after.overlay.along(wall.axis)
  plan.faces(a, b, wall.axis, site.plan.wall_thickness)
    and (gain_matches_loss(before, after, site.tolerances)
      or gain_matches_loss(after, before, site.tolerances))
}

// The flank's changes come from the measurements of the rooms that it's paired with. A room
// that has its planned size hasn't changed, though a quarter turn would make it seem to have.
spec fn is_measured(site: Site, pairing: Pairing, flank: Flank) -> Bool {
  pairing.built.get(flank.room) is some(built)
    and site.is_overlay(flank.room, built, flank.overlay)
    and not (built is :whole(measured) and site.has_size_of(flank.room, measured))
}

pub spec fn is_borne_out(site: Site, pairing: Pairing, wall: MovedWall) -> Bool {
  has_moved(site, wall)
    and is_measured(site, pairing, wall.before)
    and is_measured(site, pairing, wall.after)
}

// The room is undivided and out of tolerance, and this is an obvious way for it to lie: only one of
// its sides changed, or turning it would be no simpler.
spec fn is_obvious(site: Site, pairing: Pairing, flank: Flank) -> Bool {
  room = site.plan.rooms.get(flank.room) else return false
  some(:whole(measured)) = pairing.built.get(flank.room) else return false
  sides = site.survey.rooms.get(measured) else return false
  overlay = flank.overlay
  is_measured(site, pairing, flank)
    and (overlay.changed_sides(site.tolerances) == 1 or every other: Overlay {
      if sizing.is_whole_overlay(room, sides, other) {
        other.changed_sides(site.tolerances) == 2 and other.distance() >= overlay.distance()
      }
    })
}

// The measurements plainly show that this wall moved.
pub spec fn is_evident(site: Site, pairing: Pairing, wall: MovedWall) -> Bool {
  has_moved(site, wall)
    and is_obvious(site, pairing, wall.before)
    and is_obvious(site, pairing, wall.after)
}

// A reported wall accounts for itself, and for one whose room it has already explained, from the
// room's other end or as lying the other way.
pub spec fn MovedWall.accounts_for(self, wall: MovedWall) -> Bool {
  self == wall
    or (@axis == wall.axis and (@after.room == wall.before.room or @before.room == wall.after.room))
    or lies_otherwise(@before, wall.before)
    or lies_otherwise(@before, wall.after)
    or lies_otherwise(@after, wall.before)
    or lies_otherwise(@after, wall.after)
}

spec fn lies_otherwise(a: Flank, b: Flank) -> Bool { a.room == b.room and a.overlay != b.overlay }

fn are_opposite(a: Change, b: Change, tolerances: Tolerances) -> Bool {
  total = Change { least: a.least + b.least, most: a.most + b.most }
  a.exceeds(tolerances)
    and b.exceeds(tolerances)
    and (a.least > 0) != (b.least > 0)
    and total.distance() <= tolerances.gain_against_loss
}

// A room lies only one way, and a change in one of its sides can't be put down to both of its ends.
fn MovedWall.contradicts(self, other: MovedWall) -> Bool {
  is_other_end = @before.room == other.after.room or @after.room == other.before.room
  (@axis == other.axis and is_other_end) or other.turns(@before) or other.turns(@after)
}

fn MovedWall.turns(self, flank: Flank) -> Bool {
  @flank(flank.room) is some(own) and own.overlay != flank.overlay
}

pub fn find_moved(site: Site, pairing: Pairing) -> List<MovedWall> {
  claim every wall in result { is_borne_out(site, pairing, wall) }
  claim every wall: MovedWall {
    if is_evident(site, pairing, wall) {
      any found in result { found.accounts_for(wall) }
    }
  }

  var flanks = changed_flanks(site, pairing)
  loop {
    // Flanks are only taken away, and never an obvious one.
    invariant every flank in flanks { is_measured(site, pairing, flank) }
    invariant every flank: Flank {
      if is_obvious(site, pairing, flank) { flanks.has(flank) }
    }

    moved = walls_among(site, pairing, flanks)
    rejected =
      flanks.find_last_where(flank => is_far_fetched(site, pairing, flank, moved)) else return moved
    _ = flanks.remove(rejected)
  }
}

// Any oblong room seems to have gained on one side and lost on the other if it's given a quarter
// turn. So a wall may only rely on such a turn if walls explain both of those changes.
fn is_far_fetched(site: Site, pairing: Pairing, flank: Flank, moved: [MovedWall]) -> Bool {
  proved require every wall in moved { has_moved(site, wall) }
  claim if is_obvious(site, pairing, flank) { not result }

  explained =
    Axis.all.count(axis => moved.any(wall => wall.axis == axis and wall.flank(flank.room) == flank))
  changed = flank.overlay.changed_sides(site.tolerances)
  if explained == 0 or explained == changed { return false }

  simplest = site.simplest_overlay(flank.room, pairing.built[flank.room])
    else panic("a flank has an overlay")
  changed > simplest.changed_sides(site.tolerances)
    or flank.overlay.distance() > simplest.distance() + site.tolerances.side * 2
}

// Each wall that moved between one of `firsts` and one of `seconds` is accounted for.
spec fn covers_walls(site: Site, moved: [MovedWall], firsts: [Flank], seconds: [Flank]) -> Bool {
  every wall: MovedWall {
    is_between = (firsts.has(wall.before) and seconds.has(wall.after))
      or (firsts.has(wall.after) and seconds.has(wall.before))
    if is_between and has_moved(site, wall) {
      any found in moved { found.accounts_for(wall) }
    }
  }
}

fn walls_among(site: Site, pairing: Pairing, flanks: [Flank]) -> List<MovedWall> {
  proved require every flank in flanks { is_measured(site, pairing, flank) }
  claim every wall in result { is_borne_out(site, pairing, wall) }
  claim covers_walls(site, result, flanks, flanks)

  var moved = List<MovedWall>()
  for index, flank in flanks {
    for at, earlier in flanks[..index] {
      invariant covers_walls(site, moved, flanks[..index], flanks[..index])
      invariant covers_walls(site, moved, flanks[..at], [flank])

      if wall_between(site, earlier, flank) is some(wall)
          and not moved.any(other => wall.contradicts(other)) {
        moved.push_unique(wall)
      }
    }
  }

  moved
}

fn wall_between(site: Site, a: Flank, b: Flank) -> MovedWall? {
  claim if result is some(wall) {
    has_moved(site, wall)
      and ((wall.before, wall.after) == (a, b) or (wall.before, wall.after) == (b, a))
  }

  claim every wall: MovedWall {
    is_between = (wall.before, wall.after) == (a, b) or (wall.before, wall.after) == (b, a)
    if is_between and has_moved(site, wall) { result == wall }
  }

  for axis in Axis.all {
    for (before, after) in [(a, b), (b, a)] {
      if site.plan.shares_wall(before.room, after.room, axis)
          and are_opposite(before.overlay.along(axis), after.overlay.along(axis), site.tolerances) {
        return MovedWall { axis, before, after }
      }
    }
  }

  none
}

// Lists each way that each room of a changed size could lie. Earlier ones get the first chance at a
// wall, so the simplest come first, from the southwest. In a row of rooms that gained, lost, gained
// and lost, that finds the two outer walls, where the middle one would leave two rooms unexplained.
fn changed_flanks(site: Site, pairing: Pairing) -> List<Flank> {
  claim every flank in result { is_measured(site, pairing, flank) }
  claim every flank: Flank {
    if is_obvious(site, pairing, flank) { result.has(flank) }
  }

  var flanks = List<Flank>()
  var fewest_changes = List.filled(pairing.built.size, 0)
  for room, built in pairing.built {
    invariant every flank: Flank {
      if flank.room < room and is_obvious(site, pairing, flank) { flanks.has(flank) }
    }

    overlays = site.overlays(room, built)
    simplest = sizing.simplest(overlays, site.tolerances) else continue
    fewest_changes[room] = simplest.changed_sides(site.tolerances)
    if fewest_changes[room] > 0 { flanks += overlays.map(overlay => Flank { room, overlay }) }
  }

  flanks.sorted_by(flank => {
    room = site.plan.rooms[flank.room]
    (flank.overlay.changed_sides(site.tolerances) - fewest_changes[flank.room], room.x, room.y)
  })
}
