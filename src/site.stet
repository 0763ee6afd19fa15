// One inspection's plan, survey and tolerances, and what a planned room may have been built as.
//
// A measured room is "pinned" to a planned one if no pairing may separate them. Either its label
// names that room, or it was found by its size to be that room's drawn rooms joined.
import system
import ./joined_plan { DrawnId, JoinedPlan }
import ./labels
import ./layout { RoomId }
import ./lengths { Unit }
import ./plan { Plan }
import ./sizing { Overlay }
import ./survey { Sides, Survey }
import ./tolerances { Tolerances }

pub type Site {
  pub readonly plan: JoinedPlan,
  pub readonly survey: Survey,
  pub readonly tolerances: Tolerances,
  // By measured room: the drawn rooms that its label names.
  pub readonly labeled_as: List<List<DrawnId>>,
  // By planned room: the measured room that's pinned to it.
  pub readonly pin_of: List<RoomId?>,
  // By measured room: the planned room that it's pinned to.
  pub readonly pinned_to: List<RoomId?>,
}
  claim @plan.drawn.unit == @survey.unit and @plan.drawn.unit == @tolerances.unit
  claim are_labels_read(@plan.drawn, @survey, @labeled_as)
  claim @pin_of.size == @plan.rooms.size and @pinned_to.size == @survey.rooms.size
  // Every label is taken at its word.
  claim every measured, rooms in @labeled_as {
    every drawn in rooms { @pin_of[@plan.room_of[drawn]] == measured }
  }
  claim every planned, pin in @pin_of {
    match pin {
      some(measured) => measured < @survey.rooms.size
        and @pinned_to[measured] == planned
        and bears_out(@plan, planned, @labeled_as[measured], @survey.rooms[measured], @tolerances)
      none => not @plan.is_joined(planned)
    }
  }

spec fn are_labels_read(drawn: Plan, survey: Survey, labeled_as: [List<DrawnId>]) -> Bool {
  labeled_as.size == survey.rooms.size and every measured, rooms in labeled_as {
    labels.is_reading(drawn, survey.layout.names[measured], rooms)
  }
}

pub data MixedUnits { plan: Unit, survey: Unit, tolerances: Unit }

pub MixedUnits is Shown {
  fn text(self) -> LogLine {
    units = "{@plan} in the plan, {@survey} in the survey and {@tolerances} in the tolerances"
    system.unquoted_line("the files must use one unit, but it's {units}")
  }
}

pub fn Site.new(take plan: Plan, take survey: Survey, tolerances: Tolerances) -> Site {
  claim if succeeds {
    (result.plan.drawn, result.survey, result.tolerances) == (old plan, old survey, tolerances)
  }

  if survey.unit != plan.unit or tolerances.unit != plan.unit {
    fail MixedUnits { plan: plan.unit, survey: survey.unit, tolerances: tolerances.unit }
  }

  labeled_as = survey.layout.names.map(label => labels.rooms_named(plan, label))
  holder_of = labels.holders(plan, survey.layout.names, labeled_as)
  assemble(plan, survey, tolerances, labeled_as, holder_of)
}

// Counts each join's rooms as one from now on, which its measured room is known to be.
pub fn Site.with_joins(take self, joins: [Join]) -> Site {
  claim result.is_same_house(old self)

  var holder_of = @plan.room_of.map(planned => @pin_of[planned])
  for join in joins {
    for planned in join.rooms {
      for drawn in @plan.members[planned] { holder_of[drawn] = join.measured }
    }
  }

  assemble(@plan.drawn, @survey, @tolerances, @labeled_as, holder_of)
}

pub spec fn Site.is_same_house(self, other: Site) -> Bool {
  (@plan.drawn, @survey, @tolerances) == (other.plan.drawn, other.survey, other.tolerances)
    and @labeled_as == other.labeled_as
}

// `holder_of` has, for each drawn room, the measured room that it's known to be in.
fn assemble(
  take plan: Plan,
  take survey: Survey,
  tolerances: Tolerances,
  take labeled_as: List<List<DrawnId>>,
  holder_of: [RoomId?],
) -> Site {
  proved require plan.unit == survey.unit and plan.unit == tolerances.unit
  proved require are_labels_read(plan, survey, labeled_as)
  claim (result.plan.drawn, result.survey, result.tolerances) == (old plan, old survey, tolerances)

  joined = JoinedPlan(plan, holder_of)
  pin_of = joined.members.map(rooms => holder_of[rooms[0]])
  prove every planned, pin in pin_of { pin is not none or not joined.is_joined(planned) } by {
    members = joined.members[planned]
    prove if members.size > 1 {
      members.has(members[0]) and members.has(members[1]) and members[0] != members[1]
    }
  }

  pinned_to: List<RoomId?> = List.filled_by(survey.rooms.size, measured => pin_of.find(measured))

  keeps_labels = survey.layout.rooms().all(measured => {
    labeled_as[measured].all(drawn => pin_of[joined.room_of[drawn]] == measured)
  })

  is_borne_out = joined.layout.rooms().all(planned => {
    measured = pin_of[planned] else return true
    bears_out(joined, planned, labeled_as[measured], survey.rooms[measured], tolerances)
  })

  if not (keeps_labels and is_borne_out) {
    panic("rooms are only joined by a label, or by a size that no label contradicts")
  }

  Site { plan: joined, survey, tolerances, labeled_as, pin_of, pinned_to }
}

// A measured room only stands for more than its label names if that's two or three rooms whose
// joined size it has, and it doesn't have the name and size of one of them.
fn bears_out(
  plan: JoinedPlan,
  planned: RoomId,
  named: [DrawnId],
  sides: Sides,
  tolerances: Tolerances,
) -> Bool {
  members = plan.members[planned]
  members.all(drawn => named.has(drawn))
    or (2 <= members.size <= 3
      and named.size <= 1
      and sizing.has_planned_size(plan.rooms[planned], sides, tolerances)
      and not named.any(
        drawn => sizing.has_planned_size(plan.drawn.rooms[drawn].outline(), sides, tolerances)
      ))
}

// The measured rooms that stand where one room was planned.
pub type Built = missing | whole(RoomId) | divided(RoomId, RoomId)

pub fn Built.rooms(self) -> List<RoomId> {
  match self {
    :missing => []
    :whole(room) => [room]
    :divided(a, b) => [a, b]
  }
}

pub fn Built.any(self, test: fn(RoomId) -> Bool) -> Bool {
  match self {
    :missing => false
    :whole(room) => test(room)
    :divided(a, b) => test(a) or test(b)
  }
}

pub fn Built.has(self, measured: RoomId) -> Bool { @any(room => room == measured) }

pub spec fn Site.has_pin(self, planned: RoomId) -> Bool { @pin_of.get(planned) is some(some(_)) }

// No planned room has to include this measured one.
pub fn Site.is_unpinned(self, measured: RoomId) -> Bool { @pinned_to[measured] is none }

// If a room is pinned to this planned one, it's in `built`.
spec fn Site.keeps_pin(self, planned: RoomId, built: Built) -> Bool {
  if @pin_of.get(planned) is some(some(measured)) { built.has(measured) }
}

// The measured room is within tolerance of the planned one.
pub spec fn Site.has_size_of(self, planned: RoomId, measured: RoomId) -> Bool {
  @plan.rooms.get(planned) is some(room)
    and @survey.rooms.get(measured) is some(sides)
    and sizing.is_within(room, sides, @tolerances.side)
}

// A divided room has two different parts, and neither of them has the size of the whole.
pub spec fn Site.hides_no_addition(self, planned: RoomId, built: Built) -> Bool {
  if built is :divided(a, b) {
    a != b and not @has_size_of(planned, a) and not @has_size_of(planned, b)
  }
}

// The rules that bind the search, whatever a pairing costs.
pub spec fn Site.allows(self, planned: RoomId, built: Built) -> Bool {
  @keeps_pin(planned, built) and @hides_no_addition(planned, built)
}

// A planned room has to include the room that's pinned to it, and no other planned room may.
pub fn Site.pins_allow(self, planned: RoomId, built: Built) -> Bool {
  if @pin_of[planned] is some(measured) and not built.has(measured) { return false }
  not built.any(measured => @pinned_to[measured] is some(own) and own != planned)
}

// Planned rooms that one measured room stands for.
pub data Join { rooms: List<RoomId>, measured: RoomId }

// A room that has a planned room's name and size is that room alone, and a joined room is complete.
pub spec fn Site.is_past_joining(self, measured: RoomId) -> Bool {
  @pinned_to.get(measured) is some(some(planned))
    and (@plan.is_joined(planned) or @has_size_of(planned, measured))
}

pub fn Site.may_be_joined(self, measured: RoomId) -> Bool {
  claim result == not @is_past_joining(measured)

  planned = @pinned_to[measured] else return true
  not @plan.is_joined(planned)
    and not sizing.has_planned_size(@plan.rooms[planned], @survey.rooms[measured], @tolerances)
}

// The measured room may be pinned to one of the join's rooms. No other room may.
pub fn Site.pins_allow_join(self, join: Join) -> Bool {
  if @pinned_to[join.measured] is some(own) and not join.rooms.has(own) { return false }
  join.rooms.all(room => @pin_of[room] is none or @pin_of[room] == join.measured)
}

// Whether the inspector found a door from one to the other.
pub fn Site.connects(self, a: Built, b: Built) -> Bool {
  a.any(from => b.any(to => @survey.layout.has_door(from, to)))
}

pub spec fn Site.is_overlay(self, planned: RoomId, built: Built, overlay: Overlay) -> Bool {
  room = @plan.rooms.get(planned) else return false
  measured = @survey.rooms
  match built {
    :missing => false
    :whole(id) => measured.get(id) is some(sides) and sizing.is_whole_overlay(room, sides, overlay)
    :divided(first, second) => measured.get(first) is some(a)
      and measured.get(second) is some(b)
      and sizing.is_divided_overlay(room, a, b, @tolerances, overlay)
  }
}

pub fn Site.overlays(self, planned: RoomId, built: Built) -> List<Overlay> {
  claim every overlay in result { @is_overlay(planned, built, overlay) }
  claim if not result.is_empty() { @hides_no_addition(planned, built) }

  room = @plan.rooms[planned]
  match built {
    :missing => []
    :whole(measured) => copy sizing.whole_overlays(room, @survey.rooms[measured])[..]
    :divided(a, b) if a == b => []
    :divided(a, b) => sizing.divided_overlays(room, @survey.rooms[a], @survey.rooms[b], @tolerances)
  }
}

pub fn Site.simplest_overlay(self, planned: RoomId, built: Built) -> Overlay? {
  sizing.simplest(@overlays(planned, built), @tolerances)
}

// The room was divided in a way that's only believed beside a moved wall.
pub fn Site.needs_walls(self, planned: RoomId, built: Built) -> Bool {
  built is :divided(_, _) and @overlays(planned, built).all(overlay => overlay.needs_walls)
}
