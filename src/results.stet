// The end of the day: who got home, and the score.
import extra/term_ui as ui
import extra/tui { Frame, Run }
import ./app { App }
import ./chart
import ./clearance { Cleared }
import ./day { clock }
import ./look { run }
import ./score { Outcome, Stars }

pub fn star_row(stars: Stars) -> Text { "★".repeat(stars) + "☆".repeat(3 - stars) }

table verdict(stars: Stars) -> Str {
  0    => "The waiting rooms are still full."
  1    => "A lot of people are looking for a bed tonight."
  2    => "Nearly! Is there a way to get the rest home?"
  else => "Everyone is home before sunset."
}

pub fn show(edit app: App, flown: Cleared) {
  points = score.points(flown)
  possible = score.full_marks(flown.day)
  stars = score.stars(points, possible)
  flights = flown.timetable.flights()
  ui.column(padding: (4, 1), () => {
    ui.label("Day {app.number}: the sun set at {clock(flown.day.sunset)}", style: look.strong)
    ui.label("")
    for id, party in flown.day.parties {
      outcome = score.outcome(flown.day, flights, id)
      earned = if outcome is :home(_) { "+{score.worth(party)}" } else { "" }
      ui.styled_text([
        run("{earned.pad_start(4)}  ", look.good),
        run("{party.name.pad_end(11)} for {party.home.title.pad_end(11)}"),
        fate(outcome, party.from.title),
      ])
    }

    ui.label("")
    ui.label("{star_row(stars)}  {points} of {possible} points", style: look.fuel)
    ui.label(verdict(stars))
    if app.desk.has_seen_answer {
      ui.label("You've seen an answer, so these stars aren't kept.", style: look.faint)
    }
  })

  ui.canvas((edit frame) => draw_sunset(edit frame))
  ui.label(
    " n next day  y year  Enter back to the plan  s show answer (no more stars today)",
    style: look.faint,
  )
  if ui.is_pressed(:char('n')) { app.turn_to_day(1) }
  if ui.is_pressed(:char('y')) { app.show_year(app.number) }
  if ui.is_pressed(:char('s')) { app.show_answer() }
  if ui.is_pressed(:enter) or ui.is_pressed(:escape) { app.back_to_planning() }
}

const sun: List<Text> = ["   ▄▄██████▄▄", " ▄████████████▄", "▄██████████████▄"]
const reflection: List<Text> = ["────────────────", "  ──── ───────", "     ── ───"]

// Fills the bottom of the screen, if there's room.
fn draw_sunset(edit frame: Frame) {
  if frame.rows < sun.size + reflection.size { return }
  horizon = frame.rows - reflection.size
  column = frame.columns * 2 / 3
  for row, line in sun { frame.put(column, horizon - sun.size + row, line, look.fuel) }
  for row, line in reflection {
    waves = if row == 0 { "─" } else { " ".repeat(row * 3) + "~    " }
    frame.put(0, horizon + row, waves.repeat(frame.columns), chart.sea)
    frame.put(column, horizon + row, line, look.fuel)
  }
}

fn fate(outcome: Outcome, origin: Str) -> Run {
  match outcome {
    :home(time) => run("home at {clock(time)}", look.good)
    :home_after_dark(time) => run("home after dark, at {clock(time)}", look.bad)
    :left_at(island) => run("stranded at {island.title}", look.bad)
    :never_left => run("still at {origin}", look.faint)
  }
}
