// Shows the outlook as a bar for each week.
import extra/term_ui as ui
import extra/tui { Run, Style }
import ./market { Sale }
import ./outlook { Forecast }
import ./season

const bar_width = 19

// The weeks, the heading, the legend and the border.
pub const height = outlook.weeks_shown + 4

table Band | glyph: Str | style: Style {
  this     | "▓"        | Style { color: :cyan }
  others   | "■"        | Style { color: :green }
  short    | "×"        | Style { color: :red }
  spare    | "·"        | Style { dim: true }
}

fn Band.run(self, cells: Size) -> Run { Run { text: @glyph.repeat(cells), style: @style } }

// `left_to_sell` counts beyond `weeks`, to the season's end. `subject` is the position of the part
// that the legend calls "this".
pub fn show(weeks: [Forecast], left_to_sell: Int, subject: Size?) {
  title = "Outlook: {left_to_sell} to sell by week {season.weeks}"
  ui.panel(title, height: :fixed(height), padding: (1, 0), () => {
    ui.label("wk {"sugar needed".pad_end(bar_width)} spare   sold", style: Style { dim: true })
    if weeks.map(ahead => max(ahead.supply, ahead.needs.sum())).max() is some(scale) {
      for ahead in weeks { ui.styled_text(row(ahead, subject, scale), wraps: false) }
    }

    ui.spacer()
    ui.styled_text(legend(), wraps: false)
  })
}

fn legend() -> List<Run> {
  var runs = List<Run>()
  for band in Band.all {
    runs.extend([band.run(1), Run { text: " {band.name} ", style: Style { dim: true } }])
  }

  runs
}

// `scale` is the sugar that fills a bar. It's 0 for a vine that's topped and bare.
fn row(ahead: Forecast, subject: Size?, scale: Int) -> List<Run> {
  need = ahead.needs.sum()
  met = min(need, ahead.supply)
  band_ends: [(Band, Int); 4] = [
    (:this, if subject is some(at) { min(ahead.needs[at], met) } else { 0 }),
    (:others, met),
    (:short, need),
    (:spare, max(need, ahead.supply)),
  ]

  var runs: List<Run> = [Run { text: "{ahead.week} ".pad_start(3) }], drawn = 0
  for (band, end) in band_ends {
    cells = if scale == 0 { 0 } else { (end * bar_width).ceil_div(scale) }
    runs.push(band.run(cells - drawn))
    drawn = cells
  }

  spare = ahead.supply - need
  figure = "{spare}".pad_start(bar_width - drawn + 6)
  runs + [Run { text: figure, style: warning_if(spare < 0) }, harvest(ahead.sale)]
}

fn harvest(sale: Sale) -> Run {
  picked = sale.sold + sale.too_small
  text = if picked == 0 { "" } else { "{sale.sold}/{picked}" }
  Run { text: text.pad_start(7), style: warning_if(sale.too_small > 0) }
}

fn warning_if(is_bad: Bool) -> Style {
  Style { color: if is_bad { :red } else { :usual } }
}

test "a bar shows the spare sugar, or the shortfall" {
  easy = Forecast { week: 9, supply: 150, needs: [80, 20], sale: Sale {} }
  lean = Forecast { ..easy, week: 10, needs: [170, 20], sale: Sale { sold: 3, too_small: 2 } }
  expect [easy, lean].map(ahead => row(ahead, 1, 190).map(run => run.text).join(""))
    == [" 9 ▓▓■■■■■■■■·····        50       ", "10 ▓▓■■■■■■■■■■■■■××××   -40    3/5"]
}

test "a vine with no sugar and no needs has an empty bar" {
  idle = Forecast { week: 9, supply: 0, needs: [0], sale: Sale {} }
  expect row(idle, none, 0).map(run => run.text).join("").words().list() == ["9", "0"]
}

test "only a shortfall and a harvest with a small tomato are red" {
  (short_by, too_small) = (each(0, 1), each(0, 1))
  sale = Sale { sold: 3, too_small }
  ahead = Forecast { week: 9, supply: 100, needs: [100 + short_by], sale }
  red = row(ahead, none, 101).filter(run => run.style.color is :red).map(run => run.text).join("")
  expect red.contains(" {-short_by}") == (short_by > 0)
  expect red.contains("3/") == (too_small > 0)
}
