// These tests are of what a day keeps once it has been flown: its best, which m brings back, and
// whether s has shown its answer.
import ./calendar
import ./model
import ./plan { Plan }
import ./player { Game, expect_on_day, left, right, screen_after, win_day_one, winning_keys }

test "the day keeps its best stars, and its plan" {
  var game = Game(1)
  game.expect_after("{win_day_one}\r\r\r", ["First rounds ★★★"])
  game.expect_after("x\r\r\r", ["First rounds ★★★", "55 of 65 points"])
}

test "of two plans with the same points, the first is kept" {
  var game = Game(1)
  game.expect_after("b1a2\r\r\r{right}h\r\r", ["★★☆  50 of 65 points"])
  game.expect_after("\r", ["16:45 G→H"])
  screen = game.press("m")
  expect screen.contains("50 of 65 points") and not screen.contains("16:45 G→H")
}

test "m brings back the best plan, as one change that u undoes" {
  var game = Game(1)
  worse = game.press("b1a2\r\r\rrb1\r\r\r")
  expect worse.contains("First rounds ★★☆") and worse.contains("30 of 65 points")
  best = game.press("m")
  expect best.contains("└ 2 Okoro") and best.contains("50 of 65 points")
  expect game.press("m") == best
  expect game.press("u") == worse
}

test "m selects Pelican's base only if it changes the board" {
  var game = Game(1)
  game.expect_after("b1a2\r\r\rm", ["▸17:16 B→A"])
  game.expect_after("u", ["30 of 65 points"])
  game.expect_after("m", ["50 of 65 points", "▸Pelican from Anselm"])
}

test "m does nothing on a day that has no best" {
  expect screen_after(1, "b1m") == screen_after(1, "b1")
  expect screen_after(1, "b1mu") == screen_after(1, "b")
}

test "m does nothing if the best plan has no flights, and adds nothing to undo" {
  var game = Game(1)
  before = game.press("\r\r\rb1a2")
  expect game.press("m") == before
  expect before.contains("50 of 65 points") and before.contains("▸17:16 B→A")
  game.expect_after("u", ["30 of 65 points"])
  best = game.press("2\r\r\rrm")
  expect best.contains("50 of 65 points") and best.count("kg free") == 2
}

test "after a try, s puts a winning plan on the board, and u brings hers back" {
  expect screen_after(2, "s") == screen_after(2, "")
  expect_on_day(2, "b\r\rs", ["90 of 90 points"])
  expect screen_after(2, "b\r\rsu") == screen_after(2, "b\r\r\r")
}

test "flying the answer earns no stars" {
  var game = Game(2)
  game.expect_after("b\r\rs\r\r", ["these stars aren't kept"])
  game.expect_after("\r", ["Fuel for later ☆☆☆"])
}

test "neither r nor s touches the best plan" {
  expect_on_day(1, "b1a2\r\r{each("\rr", "s", "s\r\r\r")}m", ["50 of 65 points"])
}

type Turn =
  | fly(first_keys: u8)
  | fly_and_see_answer(first_keys: u8)
  | next_day
  | previous_day
  | restart

test "each day keeps the first of its best plans that was flown before its answer was shown" (
  turns: List<Turn>,
) {
  set_time_limit(120s)
  var game = Game(1), number = 1, best = Map<Int, Int>(), has_seen = Set<Int>()
  var first_to_earn = Map<(Int, Int), Plan>()  // by day and points
  for turn in turns {
    match turn {
      :next_day => {
        _ = game.press("n")
        number = if number == 365 { 1 } else { number + 1 }
      }
      :previous_day => {
        _ = game.press("p")
        number = if number == 1 { 365 } else { number - 1 }
      }
      :restart => {
        before = copy game.app.desk.plan()
        game.restart()
        _ = game.press("u")
        expect game.app.desk.plan() == before
      }
      :fly(count) | :fly_and_see_answer(count) => {
        keys = winning_keys[(number + 1) % 2]
        _ = game.press("r{left}{keys.first_items(Int(count) % 20).join("")}")
        flown = model.fly(calendar.puzzle_for(number).day, game.app.desk.plan())
        _ = game.press("\r\r")
        if flown.keeps_the_rules() {
          _ = first_to_earn.get_or_insert((number, flown.points), game.app.desk.plan())
          if not has_seen.has(number) { best[number] = max(best.get(number) else 0, flown.points) }
          if turn is :fly_and_see_answer(_) {
            game.expect_after("s\r\r", ["★★★"])
            has_seen.add(number)
          }

          _ = game.press("\r")
        }
      }
    }

    expect game.app.number == number and game.app.desk.best?.points == best.get(number)
    puzzle = calendar.puzzle_for(number)
    expect game.app.desk.day() == puzzle.day

    stars = best.get(number).map(points => model.stars(puzzle.day, points)) else " "
    expect game.press("").starts_with(" Day {number}: {puzzle.title} {stars}")

    var recalled = copy game
    _ = recalled.press("m")
    expect recalled.app.desk.plan()
      == if best.get(number) is some(points) and first_to_earn[(number, points)] != Plan {} {
        first_to_earn[(number, points)]
      } else {
        game.app.desk.plan()
      }
  }
}
