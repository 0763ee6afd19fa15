// Lays one or two measured rooms over a planned rectangle, and says how each side has changed.
import ./lengths { Allowance, Length }
import ./plan { Axis, Outline }
import ./survey { Sides }
import ./tolerances { Tolerances }

// How much longer than planned a side is. It's a range only if it includes a new partition, whose
// thickness wasn't measured.
pub data Change { least: Length, most: Length } where least <= most

pub fn Change.exactly(amount: Length) -> Change { Change { least: amount, most: amount } }

// How far the side certainly is from its planned length.
pub fn Change.distance(self) -> Length {
  if @least > 0 { @least } else if @most < 0 { -@most } else { 0 }
}

pub fn Change.exceeds(self, tolerances: Tolerances) -> Bool { @distance() > tolerances.side }

// One way to lay what was measured over a planned room.
pub data Overlay {
  x: Change,
  y: Change,
  needs_walls: Bool = false,  // It's only believed if moved walls explain each side that changed.
}

pub fn Overlay.along(self, axis: Axis) -> Change {
  if axis is :x { @x } else { @y }
}

pub fn Overlay.distance(self) -> Length { @x.distance() + @y.distance() }

pub fn Overlay.changed_sides(self, tolerances: Tolerances) -> Int {
  Int(@x.exceeds(tolerances)) + Int(@y.exceeds(tolerances))
}

// Returns the overlay that needs the least to have changed.
pub fn simplest(overlays: [Overlay], tolerances: Tolerances) -> Overlay? {
  overlays.min_by(overlay => {
    (overlay.needs_walls, overlay.changed_sides(tolerances), overlay.distance())
  })
}

// The plan's sides, changed by the overlay, are the measured ones.
pub spec fn is_whole_overlay(room: Outline, sides: Sides, overlay: Overlay) -> Bool {
  width = room.width + overlay.x.least
  length = room.length + overlay.y.least
  not overlay.needs_walls
    and overlay.x.least == overlay.x.most
    and overlay.y.least == overlay.y.most
    and min(width, length) == sides.short
    and max(width, length) == sides.long
}

pub fn whole_overlays(room: Outline, sides: Sides) -> [Overlay; 2] {
  [overlay_of(room, sides.short, sides.long), overlay_of(room, sides.long, sides.short)]
}

fn overlay_of(room: Outline, width: Length, length: Length) -> Overlay {
  Overlay { x: Change.exactly(width - room.width), y: Change.exactly(length - room.length) }
}

pub spec fn is_within(room: Outline, sides: Sides, tolerance: Allowance) -> Bool {
  -tolerance <= sides.short - min(room.width, room.length) <= tolerance
    and -tolerance <= sides.long - max(room.width, room.length) <= tolerance
}

pub fn has_planned_size(room: Outline, sides: Sides, tolerances: Tolerances) -> Bool {
  claim result == is_within(room, sides, tolerances.side)

  whole_overlays(room, sides).any(overlay => overlay.changed_sides(tolerances) == 0)
}

// One of the plan's sides, changed by the overlay, is a side of each part plus a partition, and the
// other is the side that they share.
pub spec fn is_divided_overlay(
  room: Outline,
  a: Sides,
  b: Sides,
  tolerances: Tolerances,
  overlay: Overlay,
) -> Bool {
  is_cut(room.width, overlay.x, room.length, overlay.y, a, b, tolerances)
    or is_cut(room.length, overlay.y, room.width, overlay.x, a, b, tolerances)
}

spec fn is_cut(
  cut_side: Length,
  cut: Change,
  kept_side: Length,
  kept: Change,
  a: Sides,
  b: Sides,
  tolerances: Tolerances,
) -> Bool {
  total = cut_side + cut.least
  shared = kept_side + kept.least
  cut.most == cut.least + tolerances.partition
    and kept.most == kept.least
    and ((total == a.short + b.short and is_shared(shared, a.long, b.long, tolerances))
      or (total == a.short + b.long and is_shared(shared, a.long, b.short, tolerances))
      or (total == a.long + b.short and is_shared(shared, a.short, b.long, tolerances))
      or (total == a.long + b.long and is_shared(shared, a.short, b.short, tolerances)))
}

spec fn is_shared(shared: Length, a: Length, b: Length, tolerances: Tolerances) -> Bool {
  (shared == a or shared == b) and -tolerances.side * 2 <= a - b <= tolerances.side * 2
}

// Lists the ways in which two rooms could be the parts of a planned one. The parts have to be
// equally long beside the partition. It takes moved walls to bear them out if they come no closer
// to the plan together than one does alone, or if both of the room's sides changed.
pub fn divided_overlays(
  room: Outline,
  a: Sides,
  b: Sides,
  tolerances: Tolerances,
) -> List<Overlay> {
  claim every overlay in result { is_divided_overlay(room, a, b, tolerances, overlay) }

  // An addition can't hide as a part of a room that still has its planned size.
  claim if is_within(room, a, tolerances.side) or is_within(room, b, tolerances.side) {
    result.is_empty()
  }

  if has_planned_size(room, a, tolerances) or has_planned_size(room, b, tolerances) { return [] }

  var overlays = List<Overlay>()
  for (a_cut, a_shared) in a.both_ways() {
    for (b_cut, b_shared) in b.both_ways() {
      // Each of the two measurements may be off by the tolerance.
      if (a_shared - b_shared).abs() > tolerances.side * 2 { continue }

      for axis in Axis.all {
        excess = a_cut + b_cut - room.side(axis)
        cut = Change { least: excess, most: excess + tolerances.partition }
        planned = room.side(axis.other())
        kept = Change.exactly(farther_from_zero(a_shared - planned, b_shared - planned))
        overlay = if axis is :x { Overlay { x: cut, y: kept } } else { Overlay { x: kept, y: cut } }
        is_closer = cut.distance() < room.side(axis) - max(a_cut, b_cut)
        needs_walls = not is_closer or overlay.changed_sides(tolerances) == 2
        overlays.push_unique(Overlay { ..overlay, needs_walls })
      }
    }
  }

  overlays
}

fn farther_from_zero(a: Length, b: Length) -> Length {
  if a.abs() >= b.abs() { a } else { b }
}
