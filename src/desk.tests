// These tests select, edit and undo, with examples first and then drawn keys. w is in hold.tests.
import ./calendar
import ./plan { Route }
import ./player { Game, down, expect_on_day, left, right, screen_after, up, win_day_one }

test "the arrows go from plane to plane, and each keeps its own selection" {
  var game = Game(1)
  game.expect_after("ba{up}{right}h", ["▸16:45 G→H"])
  game.expect_after(left, ["▸16:45 A→B"])
}

test "an island's letter adds a stop after the selected one" {
  expect_on_day(1, "b", ["▸16:45 A→B 17:06"])
  expect_on_day(1, "g{up}e", ["▸16:45 A→E 17:07", " 17:17 E→G 17:40"])
  expect_on_day(1, "{right}h", ["▸16:45 G→H 17:04"])
}

test "stops can be moved and removed" {
  expect_on_day(2, "bca{up}[", ["▸16:15 A→C"])
  expect_on_day(2, "bc{up}]", ["▸16:48 C→B"])
  expect_on_day(2, "bca{up}x", [" 16:46 B→A"])
  expect screen_after(2, "x[]{up}{down}") == screen_after(2, "")
}

test "a flight keeps its riders when a second stop at the same island is taken out of its way" {
  // Removing Esperance leaves a flight from Anselm to Anselm, before Baptiste's to Bellerive.
  keys = "eab1{up}{up}x{down}"
  expect_on_day(1, keys, ["already at Anselm. Press x to remove this stop."])
  expect_on_day(1, keys + each("x", "]"), ["250 A→B         ✓ 17:06"])
}

test "a digit nests a party under the flights that take it home, and again lets it off" {
  screen = screen_after(2, "cba{up}2")
  expect screen.count("└ 2 Lobsters") == 2 and screen.contains("30 C→A         ✓ 17:44")
  expect_on_day(2, "cba{up}2{down}2", ["30 C→A         at B"])
  expect screen_after(2, "cba{up}22") == screen_after(2, "cba{up}")
}

test "a digit that names no party, or has no flight to go on, seats nobody" {
  expect screen_after(1, "b9") == screen_after(1, "b")
  expect not screen_after(1, "1b").contains("└")
}

test "+ and - step five minutes from any wait, and - removes one that's shorter" {
  (wait, key, expected) = each((4, "+", 9), (9, "-", 4), (5, "-", 0), (4, "-", 0), (1, "-", 0))
  var game = Game(1)
  _ = game.press("b")
  game.app.desk.set_wait(0, wait)
  _ = game.press(key)
  expect game.app.desk.wait(0) == expected
  _ = game.press("u")
  expect game.app.desk.wait(0) == wait
}

test "= holds a flight as + does, and Backspace and Delete remove a stop as x does" {
  (backspace, delete) = ("\x7f", "\x1b[3~")
  var game = Game(1)
  game.expect_after("", [
    "Pelican is at Anselm. Press an island's letter to add a stop.",
    "It burns 3 kg of fuel a minute, holds 420 kg, and keeps 30 minutes in reserve.",
  ])
  game.expect_after("b1=", ["waits 5 min at Anselm", "16:50 A→B 17:11"])
  expect game.press("a{backspace}") == screen_after(1, "b1=")
  expect game.press(delete) == screen_after(1, "")
  game.expect_after("uu", [" 16:50 A→B 17:11", "▸17:21 B→A 17:42"])
}

test "u takes back each kind of change" {
  keys = "cba{up}2+"
  expect screen_after(2, keys + each("g", "x", "[", "]", "1", "2", "+", "-", "w", "r") + "u")
    == screen_after(2, keys)
}

test "u passes over keys that changed nothing, and stops at the start" {
  expect screen_after(2, "b-9[]u") == screen_after(2, "")
  expect screen_after(2, "brruuu") == screen_after(2, "")
}

test "r clears both planes' routes" {
  expect screen_after(1, "{win_day_one}r") == screen_after(1, "")
}

table Edit  | keys: Str {
  anselm    | "a"
  bellerive | "b"
  galleon   | "g"
  hermitage | "h"
  seat_1    | "1"
  seat_2    | "2"
  seat_3    | "3"
  remove    | "x"
  earlier   | "["
  later     | "]"
  hold      | "+"
  release   | "-"
  wait      | "w"
}

table Arrow  | keys: Str {
  to_pelican | left
  to_tern    | right
  to_earlier | up
  to_later   | down
}

type Step = change(Edit) | select(Arrow) | undo | start_over

test "u goes back through every change, and a change leaves the other plane alone" (
  steps: List<Step>,
) {
  set_time_limit(120s)
  var game = Game(1), history = List<Draft>()
  for step in steps {
    (before, island) = (copy game.app.desk.draft, game.app.desk.selected_island())
    _ = game.press(match step {
      :change(change) => change.keys
      :select(arrow) => arrow.keys
      :undo => "u"
      :start_over => "r"
    })

    after = game.app.desk.draft
    match step {
      :change(_) =>
        expect after.plan.route(before.plane.other()) == before.plan.route(before.plane.other())
      :select(_) => expect after.plan == before.plan
      :undo => expect after == (history.pop() else before)
      :start_over => expect after.plan == Plan {}
    }

    // Moving a stop past one on the same island changes just the selection, and u takes that back.
    if step is :change(_) | :start_over and after != before { history.push(before) }
    if step is :change(:earlier | :later) { expect game.app.desk.selected_island() == island }
  }
}

// The claims say what each edit does to a route, and this that a key makes it in the right place.
test "each key edits the selected flight, wherever that is in a route" {
  set_time_limit(120s)
  plane = each(Plane.all)
  var start = Game(40)
  start.app.show_answer()
  _ = start.press(if plane == :tern { right } else { left })
  _ = start.press("ea" + down.repeat(9) + "bcdhg" + up.repeat(20))
  base = start.app.desk.day().base(plane)
  before = copy start.app.desk.plan().route(plane)
  for at in 0..before.legs.size {
    _ = start.press(down)
    for key in "bx[]+123456789".chars {
      var game = copy start, expected = copy before
      _ = game.press("{key}")
      match key {
        'b' => expected.insert_stop(at + 1, :bellerive)
        'x' => expected.remove_stop(base, at)
        '[' => if at > 0 { expected.swap_stops(base, at - 1) }
        ']' => if at + 1 < before.legs.size { expected.swap_stops(base, at) }
        '+' => expected.legs[at].wait += 5
        else => {
          id = Int(key) - Int('1')
          if before.legs[at].riders.has(id) {
            expected.let_off(at, id)
          } else {
            expected.board(at, id, start.app.desk.day().parties[id].home)
          }
        }
      }

      expect game.app.desk.plan().route(plane) == expected
    }
  }
}

fn Desk.flights_from(self, from: Island, to: Island) -> List<Flight> {
  @timetable().flown_by(@plane()).filter(flight => flight.from == from and flight.to == to)
}

// Three islands make a route come back to each in every way. Party 1 lives on none of them, so it's
// seated for one flight.
test "no edit of the stops unseats a party whose flight is still made" {
  set_time_limit(120s)
  islands: List<Island> = [:anselm, :esperance, :galleon]
  var desk = Desk(calendar.puzzle_for(1))
  desk.select_plane(each(Plane.all))
  for _ in 0..each(1..=4) { desk.add_stop(each(islands)) }
  var selections: List<Size?> = [none]
  for at in 0..desk.leg_count() { selections.push(at) }
  for seat in 0..desk.leg_count() {
    desk.select(desk.plane(), seat)
    Flight { from, to, .. } = desk.selected_flight() else panic("a flight is selected")
    if from == to { continue }

    for selection in selections {
      for key in "aegx[]".chars {
        var edited = copy desk
        edited.toggle_party(0)
        edited.select(desk.plane(), selection)
        match key {
          'a' => edited.add_stop(:anselm)
          'e' => edited.add_stop(:esperance)
          'g' => edited.add_stop(:galleon)
          'x' => edited.remove_stop()
          '[' => edited.move_stop_earlier()
          else => edited.move_stop_later()
        }

        still_made = edited.flights_from(from, to)
        if still_made.size >= desk.flights_from(from, to).size {
          expect still_made.any(flight => flight.carries(0))
        }
      }
    }
  }
}

// Enters one plane's route as a player would: its stops, and then each flight's wait and riders.
fn Game.enter(edit self, route: Route) {
  for leg in route.legs { _ = @press("{leg.to.letter()}") }
  _ = @press(up.repeat(route.legs.size))
  for leg in route.legs {
    _ = @press(down + "+".repeat(leg.wait / 5))
    for id in 0..@app.desk.day().parties.size {
      flight = @app.desk.selected_flight() else panic("a flight is selected")
      if flight.carries(id) != leg.riders.has(id) { _ = @press("{id + 1}") }
    }
  }
}

test "every day can be won from the keyboard" {
  set_time_limit(300s)
  for number in 1..=calendar.last_day {
    var game = Game(number)
    answer = calendar.puzzle_for(number).answer
    game.enter(answer.pelican)
    _ = game.press(right)
    game.enter(answer.tern)
    game.expect_after("\r\r", ["★★★"])
  }
}
