// The "Why?" charts that are open in a hint or a check.
import ./rules/reason { Limit }

// Where a chart is: at one step of one argument, and then down through these questions.
pub data Place { argument: Int, step: Int, asked: List<Limit> = [] }

fn Place.holds(self, other: Place) -> Bool {
  @argument == other.argument and @step == other.step and other.asked.starts_with(@asked)
}

// A question that was asked from a bar, which had this note.
pub data Why { from: Place, limit: Limit, note: Text }

pub fn Why.place(self) -> Place { Place { ..@from, asked: @from.asked + [@limit] } }

// In the order that they're shown.
pub var open: List<Why> = []

pub fn asked_from(place: Place) -> List<Limit> {
  @open.filter(why => why.from == place).map(why => why.limit)
}

pub fn open_under(place: Place) -> List<Why> { @open.filter(why => place.holds(why.from)) }

// Opens a chart straight under the one that it's asked from, or closes it and all that it led to.
pub fn toggle(why: Why) {
  if @open.has(why) {
    return @open.retain(other => not why.place().holds(other.place()))
  }

  parent = @open.find_where(other => other.place() == why.from)
  @open.insert(if parent is some(index) { index + 1 } else { 0 }, why)
}

pub fn close_all() { @open = [] }
