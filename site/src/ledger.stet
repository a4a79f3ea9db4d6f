// Draws a chart of one block's winters.
import ./chart { Bar, Chart, Mark }
import ./rules/reason { Limit }

table spoken(mark: Mark) -> Str {
  :covered => "covered"
  :perhaps => "perhaps exposed"
  :exposed => "exposed"
}

// `asked` are the questions whose answers are open.
pub view Ledger(chart: Chart, label: Str, asked: [Limit] = [], on.ask: Bar, ...div) {
  <div class="ledger" role="table" aria-label={label} style.--winters={chart.winters.size} ...>
    <div class="winters" role="row">
      <span role="columnheader">"Winter"</span>
      for winter in chart.winters {
        <span role="columnheader" class.marked={chart.marked.has(winter)}>"{winter}"</span>
      }
    </div>
    for bar in chart.bars {
      <div class="bar" role="row">
        <span role="rowheader">
          "{bar.side.title} " <small>{bar.note}</small>
          if bar.question is some(limit) {
            " "
            <button
              class="plain why"
              aria-label="Why? {bar.note}"
              aria-expanded={asked.has(limit)}
              on.click={on.ask(bar)}
            >
              "Why?"
            </button>
          }
        </span>
        for index, mark in bar.marks key index {
          <span role="cell" class="mark-{mark.name}" aria-label={spoken(mark)}></span>
        }
      </div>
    }
    for total in chart.totals {
      <div class="total" role="row">
        <span role="rowheader">{total.title}</span>
        for index, wear in total.wear key index {
          <span role="cell" class.marked={chart.marked.has(chart.winters[index])}>"{wear}"</span>
        }
      </div>
    }
  </div>
}
