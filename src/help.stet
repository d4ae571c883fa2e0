// The rules and the keys, on one screen.
import extra/term_ui as ui
import ./app { App }
import ./look { run }

const rules = """
  Order each plane's stops, seat the travelers on its flights, and fly the day.
  Each person home before sunset scores 10, and each parcel 5.

  Only ◆ islands sell fuel. A plane carries enough to reach the next one, plus a
  30-minute reserve, and ▒ fuel and █ load share the weight that a runway allows.
  A plane spends 10 minutes at each stop. The ○ unlit strips close at sunset.
  Parties travel whole. To change planes, seat one on a flight of each: the first
  must land before the second leaves the same island.
  """

const keys: List<(Text, Text)> = [
  ("← → ↑ ↓", "choose a plane, and one of its flights"),
  ("a to h", "add a stop after that flight, by the island's first letter"),
  ("1 to 9", "seat that party as far as its home, or let it off"),
  ("x", "remove the stop"),
  ("[ ]", "move the stop earlier or later"),
  ("w + -", "hold the flight for its riders, or 5 minutes more or less"),
  ("u r m", "undo, start the day over, or bring back your best plan"),
  ("Tab", "swap the chart for the runways' limits and flying times"),
  ("Enter", "fly the day, or go to the first flight that's grounded"),
  ("n p y", "go to the next or the previous day, or see the whole year"),
  ("q", "quit"),
]

pub fn show(edit app: App) {
  ui.column(height: :fill, gap: 1, () => {
    ui.label(" Island Hopper Day", style: look.strong)
    ui.column(() => for line in rules.lines() { ui.label(" {line}") })
    ui.column(
      () => for (key, action) in keys {
        ui.styled_text([run("   {key.pad_end(10)}", look.fuel), run(action)], wraps: false)
      }
    )
  })

  ui.label(" Enter back to the plan", style: look.faint)
  if ui.is_pressed(:enter) or ui.is_pressed(:escape) or ui.is_pressed(:char('?')) {
    app.back_to_planning()
  }
}
