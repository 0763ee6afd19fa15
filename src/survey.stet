// What the inspector measured. Only this module sees which side was noted as a room's length.
import json { Json }
import ./layout { Layout, Name }
import ./lengths { Side, Unit }

pub data NotedRoom { name: Name, length: Side, width: Side }

// A survey as its file gives it.
pub data Notes { unit: Unit, entrance: Name, rooms: List<NotedRoom>, doors: List<(Name, Name)> }

pub Notes is Json

pub type Sides { pub readonly short: Side, pub readonly long: Side }
  claim @short <= @long

pub fn Sides.new(a: Side, b: Side) -> Sides {
  claim (result.short, result.long) == (a, b) or (result.short, result.long) == (b, a)

  Sides { short: min(a, b), long: max(a, b) }
}

// Nothing in a survey says which way a room lies, so both ways have to be tried.
pub fn Sides.both_ways(self) -> [(Side, Side); 2] { [(@short, @long), (@long, @short)] }

pub type Survey {
  pub readonly unit: Unit,
  pub readonly rooms: List<Sides>,
  pub readonly layout: Layout,
}
  claim @rooms.size == @layout.names.size

pub fn Survey.new(notes: Notes) -> Survey {
  claim if succeeds {
    result.layout.is_as_noted(notes.rooms.map(room => room.name), notes.entrance, notes.doors)
      and every id, room in notes.rooms {
        result.rooms[id].short == min(room.length, room.width)
          and result.rooms[id].long == max(room.length, room.width)
      }
  }

  Survey {
    unit: notes.unit,
    rooms: notes.rooms.map(room => Sides(room.length, room.width)),
    layout: Layout(notes.rooms.map(room => room.name), notes.entrance, notes.doors),
  }
}

// Swapping the length and width of any of the rooms gives the same Survey.
pub proof fn swapping_changes_nothing(notes: Notes, swapped: List<NotedRoom>) {
  require swapped.size == notes.rooms.size
  require every id, room in notes.rooms {
    swapped[id] == room
      or swapped[id] == NotedRoom { ..room, length: room.width, width: room.length }
  }

  claim identical(survey_or_none(Notes { ..notes, rooms: swapped }), survey_or_none(notes))
}

fn survey_or_none(notes: Notes) -> Survey? {
  Survey(notes) catch _ { return none }
}
