// The evidence that a player is given, and what it means for a history to explain it.
import ./grid { Grid }
import ./veins { Veins }
import ./weather { Exposure, Hardness, Rock, Winter, last_winter, outlasts, weather }

// The winters in which a block may have fallen, including both ends.
pub data Span { earliest: Winter, latest: Winter }

pub fn Span.exactly(winter: Winter) -> Span { Span { earliest: winter, latest: winter } }
pub fn Span.has(self, winter: Int) -> Bool { @earliest <= winter <= @latest }

pub fn Span.date(self) -> Winter? {
  if @earliest == @latest { @earliest } else { none }
}

// The two winters after which the face's outline was drawn. They're far enough apart that the span
// between them is never a single date.
pub data Outlines { first: Winter, second: Winter }
  where 2 <= first and first + 2 <= second < last_winter

// All that the outlines alone tell of a block that fell in this winter.
pub fn Outlines.band(self, fall: Winter) -> Span {
  claim result.has(fall)

  if fall == 0 { return Span.exactly(0) }
  if fall <= @first { return Span { earliest: 1, latest: @first } }
  if fall <= @second { return Span { earliest: @first + 1, latest: @second } }
  Span { earliest: @second + 1, latest: outlasts }
}

// The rock of each vein, and the winter in which each cell fell.
pub data History { rocks: List<Rock>, falls: List<Winter> }

pub fn hardness_at(veins: Veins, rocks: [Rock], cell: Int) -> Hardness {
  require rocks.size == veins.count() and 0 <= cell < veins.grid.size()

  rocks[veins.at(cell) else return 0].hardness
}

pub spec fn History.is_lawful(self, veins: Veins) -> Bool {
  @rocks.size == veins.count()
    and @falls.size == veins.grid.size()
    and every cell in 0..@falls.size {
      Exposure.of(veins.grid, @falls, cell).fells(hardness_at(veins, @rocks, cell), @falls[cell])
    }
}

pub fn History.of(veins: Veins, take rocks: List<Rock>) -> History {
  require rocks.size == veins.count()
  claim result.rocks == rocks and result.is_lawful(veins)

  hardness = List.filled_by(veins.grid.size(), cell => hardness_at(veins, rocks, cell))
  History { falls: weather(veins.grid, hardness), rocks }
}

pub type Survey {
  pub readonly veins: Veins,
  pub readonly outlines: Outlines,
  pub readonly record: List<Span>,
}
  claim @record.size == @veins.grid.size()
  // The record holds nothing but dates and the two outlines, which is what the page shows.
  claim every span in @record {
    span == @outlines.band(span.earliest) or span.earliest == span.latest <= @outlines.second
  }

pub fn Survey.grid(self) -> Grid { @veins.grid }

pub spec fn History.explains(self, survey: Survey) -> Bool {
  @is_lawful(survey.veins)
    and every cell in 0..@falls.size { survey.record[cell].has(@falls[cell]) }
}

// The record can't tell apart the winters after its second outline.
pub spec fn Survey.seen(self, fall: Int) -> Int { min(fall, @outlines.second + 1) }

pub spec fn Survey.sees_alike(self, falls: [Winter], others: [Winter]) -> Bool {
  falls.size == others.size
    and every cell in 0..falls.size { @seen(falls[cell]) == @seen(others[cell]) }
}

// Whether some other rock in this vein would have left every fall up to the second outline
// unchanged.
pub spec fn History.leaves_no_evidence(self, survey: Survey, vein: Int) -> Bool {
  0 <= vein < @rocks.size
    and any rock: Rock { rock != @rocks[vein] and @would_hide(survey, vein, rock) }
}

pub spec fn History.would_hide(self, survey: Survey, vein: Int, rock: Rock) -> Bool {
  0 <= vein < @rocks.size and every other: History {
    if other.is_lawful(survey.veins) and other.rocks == @rocks.with_item_at(vein, rock) {
      survey.sees_alike(@falls, other.falls)
    }
  }
}

// The law leaves no choice: any falls that keep it, for a history's rocks, are that history's.
pub proof fn rocks_settle_falls(survey: Survey, history: History, falls: [Winter]) {
  require history.is_lawful(survey.veins) and falls.size == history.falls.size
  require every cell in 0..falls.size {
    Exposure.of(survey.grid(), falls, cell).seems_to_fell(
      hardness_at(survey.veins, history.rocks, cell),
      falls[cell],
      survey.outlines.second,
    )
  }

  claim survey.sees_alike(falls, history.falls)

  prove every winter in 0..survey.outlines.second + 2 {
    every cell in 0..falls.size { min(falls[cell], winter) == min(history.falls[cell], winter) }
  }
}

// Whether every block that's missing from the second outline has a date.
pub spec fn Survey.is_complete(self) -> Bool {
  every span in @record { @seen(span.earliest) == @seen(span.latest) }
}

// Draws both outlines, and dates every block that fell before the second.
pub fn Survey.complete(take veins: Veins, outlines: Outlines, history: History) -> Survey {
  proved require history.is_lawful(veins)
  claim history.explains(result) and result.is_complete()

  record = history.falls.map(fall => {
    if fall <= outlines.second { Span.exactly(fall) } else { outlines.band(fall) }
  })

  Survey { veins, outlines, record }
}

// Forgets a block's date, so that only the outlines speak for it.
pub fn Survey.without_date(self, cell: Int) -> Survey {
  require 0 <= cell < @record.size
  claim every history: History {
    if history.explains(self) { history.explains(result) }
  }

  var survey = self
  survey.record[cell] = @outlines.band(@record[cell].earliest)
  survey
}

// The date on record for a block. Open air has none.
pub fn Survey.date(self, cell: Int) -> Winter? {
  if @veins.at(cell) is none { none } else { @record[cell].date() }
}

pub fn Survey.dated_blocks(self) -> List<Int> {
  claim every cell in result { 0 <= cell < @record.size }

  var blocks = List<Int>()
  for cell in 0..@record.size {
    if @date(cell) is not none { blocks.push(cell) }
  }

  blocks
}
