// How a part is tied to a home, by its doors and by its size. That decides both which of two homes
// is the better for a part, and which of two parts is the better for a home.
import ./doorways
import ./homes { Home, fills, home_of }
import ./layout { RoomId }
import ./pairing { Pairing }
import ./site { Site }

// A measured room that is a part or could be one, as one pairing has it.
pub data Part {
  room: RoomId,
  own: Home?,           // It's none for an addition.
  entered: List<Home>,  // The homes that it counts as opening into, which are slow to find.
}

pub fn Part.new(site: Site, pairing: Pairing, room: RoomId) -> Part {
  Part { room, own: home_of(pairing, room), entered: doorways.entered_homes(site, pairing, room) }
}

// The greater tie is the stronger, so a door counts for more than giving a room its planned size.
pub data Tie { opens_into: Bool, fills: Bool }

pub Tie is Ordered

pub fn Part.tie(self, site: Site, home: Home) -> Tie {
  Tie { opens_into: @entered.has(home), fills: fills(site, @room, home) }
}

pub fn Part.is_tied_to(self, site: Site, home: Home) -> Bool {
  @entered.has(home) or fills(site, @room, home)
}

// Homes with equal ties keep their order.
pub fn Part.strongest_first(self, site: Site, take homes: List<Home>) -> List<Home> {
  claim every home in result { (old homes).has(home) }

  homes.sort_with((a, b) => @tie(site, a) > @tie(site, b))
  homes
}

// It counts as opening into a home that it has no door to, since its door may be the plan's own.
pub fn Part.may_have_planned_door(self, site: Site) -> Bool {
  @entered.any(home => not home.has_door(site, @room))
}

// Of two rooms that could be a home's part, one that counts as opening into it and into no other
// goes first, then one that gives it its planned size, and then one whose only door is to it.
pub fn Part.goes_before(self, site: Site, other: Part, home: Home) -> Bool {
  if @opens_only_into(home) != other.opens_only_into(home) { return @opens_only_into(home) }

  fills_it = fills(site, @room, home)
  if fills_it != fills(site, other.room, home) { return fills_it }

  @has_door_only_to(site, home) and not other.has_door_only_to(site, home)
}

fn Part.opens_only_into(self, home: Home) -> Bool {
  @entered.has(home) and @entered.all(other => other.planned == home.planned)
}

fn Part.has_door_only_to(self, site: Site, home: Home) -> Bool {
  home.has_door(site, @room)
    and not @entered.any(other => other.planned != home.planned and other.has_door(site, @room))
}
