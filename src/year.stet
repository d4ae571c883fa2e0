// The whole year on one screen, with a row for each month and a mark for each day.
import extra/term_ui as ui
import extra/tui { Run, Style }
import ./app { App }
import ./calendar { DayNumber, last_day }
import ./dates { Date, Month }
import ./desk { Desk }
import ./look { run }
import ./results
import ./score

const month_columns = 11
const day_columns = 2

const untouched = run("· ", look.faint)

pub fn show(edit app: App, selected: DayNumber) {
  ui.column(height: :fill, gap: 1, padding: (1, 0), () => {
    ui.label(totals(app), style: look.strong)
    ui.column(() => months(app, dates.date_of(selected)))
    ui.column(() => details(app, selected))
    ui.label(
      "· untouched   + planned, not flown   0 1 2 3 stars flown for   * answer seen",
      style: look.faint,
    )
  })

  ui.label(
    " ← → day  ↑ ↓ month  Tab next day to win  Enter open it  Esc back to the plan",
    style: look.faint,
  )
  if ui.is_pressed(:left) { app.show_year(dates.days_after(selected, -1)) }
  if ui.is_pressed(:right) { app.show_year(dates.days_after(selected, 1)) }
  if ui.is_pressed(:up) { app.show_year(dates.months_after(selected, -1)) }
  if ui.is_pressed(:down) { app.show_year(dates.months_after(selected, 1)) }
  if ui.is_pressed(:tab) { app.show_year(next_to_win(app, selected)) }
  if ui.is_pressed(:enter) { app.open_day(selected) }
  if ui.is_pressed(:escape) { app.back_to_planning() }
}

// Returns `from` if no other day can earn more stars.
fn next_to_win(app: App, from: DayNumber) -> DayNumber {
  for days in 1..last_day {
    number = dates.days_after(from, days)
    if app.desk_for(number)?.can_earn_more() else true { return number }
  }

  from
}

fn totals(app: App) -> Text {
  stars = List.filled_by(last_day, i => app.desk_for(i + 1)?.stars() else 0)
  won = stars.count(each => each == 3).with_noun("day", "days")
  "The year: {stars.sum()} of {3 * last_day} stars, and {won} with three"
}

// The pointers pick out the selected day even where reverse video doesn't show.
fn months(app: App, selected: Date) {
  ruler = List.filled_by(7, i => "{5 * i + 1}".pad_end(5 * day_columns)).join("")
  ui.label(" ".repeat(month_columns) + ruler.trim_end(), style: look.faint)
  ui.label(" ".repeat(month_columns + (selected.day - 1) * day_columns) + "▾")
  for month in Month.all {
    pointer = if month == selected.month { "▸" } else { " " }
    var row: List<Run> = [run(pointer + month.title.pad_end(month_columns - 1))]
    for day in 1..=month.days {
      date = Date { month, day }
      var cell = if app.desk_for(date.number()) is some(opened) { mark(opened) } else { untouched }
      cell.style.reverse = date == selected
      row.push(cell)
    }

    ui.styled_text(row, wraps: false)
  }
}

fn mark(desk: Desk) -> Run {
  seen = if desk.has_seen_answer { "*" } else { " " }
  if desk.stars() is some(stars) {
    return run("{stars}{seen}", if stars == 3 { look.good } else { look.fuel })
  }

  if desk.plan().has_flights() { run("+{seen}") } else { run("·{seen}", look.faint) }
}

fn details(app: App, number: DayNumber) {
  (date, puzzle) = (dates.date_of(number), calendar.puzzle_for(number))
  ui.label("Day {number}, {date.day} {date.month.title}: {puzzle.title}", style: look.strong)

  opened = app.desk_for(number)
  best = if opened?.stars() is some(stars) and opened?.best?.points is some(points) {
    "Best {results.star_row(stars)} {points} of {score.full_marks(puzzle.day)} points."
  } else {
    "Not flown yet."
  }

  seen = if opened?.has_seen_answer else false { " You've seen its answer." } else { "" }
  ui.label(best + seen, style: look.fuel)
}
