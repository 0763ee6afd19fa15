// One inspection's plan, survey and tolerances, and what a planned room may have been built as.
import system
import unicode
import ./layout { RoomId }
import ./lengths { Unit }
import ./joined_plan { DrawnId, JoinedPlan }
import ./labels
import ./plan { Plan }
import ./sizing { Overlay }
import ./survey { Survey }
import ./tolerances { Tolerances }

pub type Site {
  pub readonly plan: JoinedPlan,
  pub readonly survey: Survey,
  pub readonly tolerances: Tolerances,
  // By measured room: the drawn rooms that its label names.
  pub readonly labeled_as: List<List<DrawnId>>,
  // By planned room: the measured room that's labeled as it, or was found to be its rooms joined.
  pub readonly bearer_of: List<RoomId?>,
  // By measured room: the planned room that it's the bearer of.
  pub readonly named_after: List<RoomId?>,
}
  claim @plan.drawn.unit == @survey.unit and @plan.drawn.unit == @tolerances.unit
  claim @bearer_of.size == @plan.rooms.size
  claim every planned, bearer in @bearer_of {
    if bearer is some(measured) {
      measured < @labeled_as.size
        and every drawn in @plan.members[planned] { @labeled_as[measured].has(drawn) }
    }
  }
  claim every drawn, name in @plan.drawn.layout.names {
    every measured, label in @survey.layout.names {
      if unicode.name_key(label) == unicode.name_key(name) {
        @bearer_of[@plan.room_of[drawn]] == measured
      }
    }
  }

pub data MixedUnits { plan: Unit, survey: Unit, tolerances: Unit }

pub MixedUnits is Shown {
  fn text(self) -> LogLine {
    units = "{@plan} in the plan, {@survey} in the survey and {@tolerances} in the tolerances"
    system.unquoted_line("the files must use one unit, but it's {units}")
  }
}

pub fn Site.new(take plan: Plan, take survey: Survey, tolerances: Tolerances) -> Site {
  claim if succeeds {
    (result.plan.drawn, result.survey, result.tolerances) == (old plan, old survey, tolerances)
  }

  if survey.unit != plan.unit or tolerances.unit != plan.unit {
    fail MixedUnits { plan: plan.unit, survey: survey.unit, tolerances: tolerances.unit }
  }

  labeled_as = survey.layout.names.map(label => labels.rooms_named(plan, label))
  holder_of = labels.holders(plan, survey.layout.names, labeled_as)
  assemble(plan, survey, tolerances, labeled_as, holder_of)
}

// Counts each join's rooms as one from now on, which its measured room is known to be.
pub fn Site.with_joins(take self, joins: [Join]) -> Site {
  var holder_of = @plan.room_of.map(planned => @bearer_of[planned])
  for join in joins {
    for planned in join.rooms {
      for drawn in @plan.members[planned] { holder_of[drawn] = join.measured }
    }
  }

  assemble(@plan.drawn, @survey, @tolerances, @labeled_as, holder_of)
}

fn assemble(
  take plan: Plan,
  take survey: Survey,
  tolerances: Tolerances,
  take labeled_as: List<List<DrawnId>>,
  holder_of: [RoomId?],
) -> Site {
  joined = JoinedPlan(plan, holder_of)
  bearer_of = joined.members.map(rooms => holder_of[rooms[0]])
  named_after: List<RoomId?> =
    List.filled_by(survey.rooms.size, measured => bearer_of.find(measured))
  Site { plan: joined, survey, tolerances, labeled_as, bearer_of, named_after }
}

// The measured rooms that stand where one room was planned.
pub type Built = missing | whole(RoomId) | divided(RoomId, RoomId)

pub fn Built.rooms(self) -> List<RoomId> {
  match self {
    :missing => []
    :whole(room) => [room]
    :divided(a, b) => [a, b]
  }
}

pub fn Built.any(self, test: fn(RoomId) -> Bool) -> Bool {
  match self {
    :missing => false
    :whole(room) => test(room)
    :divided(a, b) => test(a) or test(b)
  }
}

pub fn Built.has(self, measured: RoomId) -> Bool { @any(room => room == measured) }

pub spec fn Site.has_label(self, planned: RoomId) -> Bool {
  @bearer_of.get(planned) is some(some(_))
}

// If a room is labeled with this planned room's name, it's in `built`.
spec fn Site.keeps_label(self, planned: RoomId, built: Built) -> Bool {
  if @bearer_of.get(planned) is some(some(measured)) { built.has(measured) }
}

// The measured room is within tolerance of the planned one.
pub spec fn Site.has_size_of(self, planned: RoomId, measured: RoomId) -> Bool {
  @plan.rooms.get(planned) is some(room)
    and @survey.rooms.get(measured) is some(sides)
    and sizing.is_within(room, sides, @tolerances.side)
}

// A divided room has two different parts, and neither of them has the size of the whole.
pub spec fn Site.hides_no_addition(self, planned: RoomId, built: Built) -> Bool {
  if built is :divided(a, b) {
    a != b and not @has_size_of(planned, a) and not @has_size_of(planned, b)
  }
}

// The rules that bind the search, whatever a pairing costs.
pub spec fn Site.allows(self, planned: RoomId, built: Built) -> Bool {
  @keeps_label(planned, built) and @hides_no_addition(planned, built)
}

// A label that's a planned room's name is taken at its word. That planned room has to include the
// labeled room, and no other may.
pub fn Site.labels_allow(self, planned: RoomId, built: Built) -> Bool {
  if @bearer_of[planned] is some(measured) and not built.has(measured) { return false }
  not built.any(measured => @named_after[measured] is some(named) and named != planned)
}

// Planned rooms that one measured room stands for.
pub data Join { rooms: List<RoomId>, measured: RoomId }

// A room that has a planned room's name and size is that room alone, and a plus label is complete.
pub fn Site.may_be_joined(self, measured: RoomId) -> Bool {
  planned = @named_after[measured] else return true
  not @plan.is_joined(planned)
    and not sizing.has_planned_size(@plan.rooms[planned], @survey.rooms[measured], @tolerances)
}

// The measured room may bear the name of one of its rooms. No other room may.
pub fn Site.labels_allow_join(self, join: Join) -> Bool {
  if @named_after[join.measured] is some(named) and not join.rooms.has(named) { return false }
  join.rooms.all(room => @bearer_of[room] is none or @bearer_of[room] == join.measured)
}

// Whether the inspector found a door from one to the other.
pub fn Site.connects(self, a: Built, b: Built) -> Bool {
  a.any(from => b.any(to => @survey.layout.has_door(from, to)))
}

pub spec fn Site.is_overlay(self, planned: RoomId, built: Built, overlay: Overlay) -> Bool {
  room = @plan.rooms.get(planned) else return false
  measured = @survey.rooms
  match built {
    :missing => false
    :whole(id) => measured.get(id) is some(sides) and sizing.is_whole_overlay(room, sides, overlay)
    :divided(first, second) => measured.get(first) is some(a)
      and measured.get(second) is some(b)
      and sizing.is_divided_overlay(room, a, b, @tolerances, overlay)
  }
}

pub fn Site.overlays(self, planned: RoomId, built: Built) -> List<Overlay> {
  claim every overlay in result { @is_overlay(planned, built, overlay) }
  claim if not result.is_empty() { @hides_no_addition(planned, built) }

  room = @plan.rooms[planned]
  match built {
    :missing => []
    :whole(measured) => copy sizing.whole_overlays(room, @survey.rooms[measured])[..]
    :divided(a, b) if a == b => []
    :divided(a, b) => sizing.divided_overlays(room, @survey.rooms[a], @survey.rooms[b], @tolerances)
  }
}

pub fn Site.simplest_overlay(self, planned: RoomId, built: Built) -> Overlay? {
  sizing.simplest(@overlays(planned, built), @tolerances)
}

// The room was divided in a way that's only believed beside a moved wall.
pub fn Site.needs_walls(self, planned: RoomId, built: Built) -> Bool {
  built is :divided(_, _) and @overlays(planned, built).all(overlay => overlay.needs_walls)
}
