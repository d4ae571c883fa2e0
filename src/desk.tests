// These tests play drawn keys on the first days, where a few keys are enough to score.
import ./calendar
import ./model
import ./player { Game, down, left, right, screen_after, up }

table Edit  | keys: Str {
  anselm    | "a"
  bellerive | "b"
  galleon   | "g"
  hermitage | "h"
  seat_1    | "1"
  seat_2    | "2"
  seat_3    | "3"
  remove    | "x"
  earlier   | "["
  later     | "]"
  hold      | "+"
  release   | "-"
}

table Arrow  | keys: Str {
  to_pelican | left
  to_tern    | right
  to_earlier | up
  to_later   | down
}

type Step = change(Edit) | select(Arrow) | undo | start_over

test "u goes back through every change, and a change leaves the other plane alone" (
  steps: List<Step>,
) {
  set_time_limit(120s)
  var game = Game(1), history = List<Draft>()
  for step in steps {
    (before, island) = (copy game.app.desk.draft, game.app.desk.selected_island())
    _ = game.press(match step {
      :change(change) => change.keys
      :select(arrow) => arrow.keys
      :undo => "u"
      :start_over => "r"
    })

    after = game.app.desk.draft
    match step {
      :change(_) =>
        expect after.plan.route(before.plane.other()) == before.plan.route(before.plane.other())
      :select(_) => expect after.plan == before.plan
      :undo => expect after == (history.pop() else before)
      :start_over => expect after.plan == Plan {}
    }

    // Moving a stop past one on the same island changes just the selection, and u takes that back.
    if step is :change(_) | :start_over and after != before { history.push(before) }
    if step is :change(:earlier | :later) { expect game.app.desk.selected_island() == island }
  }
}

type Turn = fly(first_keys: u8) | fly_and_see_answer(first_keys: u8) | next_day | previous_day

// These win the first two days, and their beginnings score less or are grounded.
const winning_keys: List<List<Text>> = [
  ["b", "1", "a", "2", right, "h", "3", "g", "4"],
  ["b", "c", "a", up, "[", down, "2", down, "1", right, "f", "h", "g", "3", up, "4"],
]

expect screen_after(1, winning_keys[0].join("")).contains("65 of 65 points")
expect screen_after(2, winning_keys[1].join("")).contains("90 of 90 points")

test "each day keeps the best score that was flown before its answer was shown" (
  turns: List<Turn>,
) {
  set_time_limit(120s)
  var game = Game(1), number = 1, best = Map<Int, Int>(), has_seen = Set<Int>()
  for turn in turns {
    match turn {
      :next_day => {
        _ = game.press("n")
        number = if number == 365 { 1 } else { number + 1 }
      }
      :previous_day => {
        _ = game.press("p")
        number = if number == 1 { 365 } else { number - 1 }
      }
      :fly(count) | :fly_and_see_answer(count) => {
        keys = winning_keys[(number + 1) % 2]
        _ = game.press("r{left}{keys.first_items(Int(count) % 20).join("")}")
        flown = model.fly(calendar.puzzle_for(number).day, game.app.desk.plan())
        _ = game.press("\r\r")
        if flown.keeps_the_rules() {
          if not has_seen.has(number) { best[number] = max(best.get(number) else 0, flown.points) }
          if turn is :fly_and_see_answer(_) {
            expect game.press("s\r\r").contains("★★★")
            has_seen.add(number)
          }

          _ = game.press("\r")
        }
      }
    }

    expect game.app.number == number and game.app.desk.best == best.get(number)
    expect game.app.desk.day() == calendar.puzzle_for(number).day
  }
}

test "the arrows go from plane to plane, and each keeps its own selection" {
  var game = Game(1)
  expect game.press("ba{up}{right}h").contains("▸16:45 G→H")
  expect game.press(left).contains("▸16:45 A→B")
}
