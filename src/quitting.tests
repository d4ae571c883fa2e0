import ./desk { Desk }
import ./player { Game, left, win_day_one, winning_keys }

test "q asks first if there's an unsaved plan, on this day or another" {
  var game = Game(1)
  game.storage.is_full = true
  before = game.press(each("b", "bn"))
  game.expect_after("q", ["Quit?"])
  expect not game.session.has_quit()
  expect game.press("cn") == before
  _ = game.press("qy")
  expect game.session.has_quit()
}

test "q asks first if there are unsaved stars, though every change was undone" {
  var game = Game(1)
  game.storage.is_full = true
  game.expect_after("{win_day_one}\r\r\r{"u".repeat(8)}", ["First rounds ★★★"])
  game.expect_after("{each("", "n")}q", ["Quit?"])
  expect not game.session.has_quit()
}

type Play = win | add_a_stop | see_answer | undo_all | clear_board | next_day | previous_day

fn changes_to_undo(desk: Desk) -> Int {
  var earlier = copy desk
  earlier.undo()
  if earlier == desk { 0 } else { 1 + changes_to_undo(earlier) }
}

// This tries every four plays in a row. What she has to lose is read off each day's screen.
test "q never quits without asking while any day shows a flight or a star that isn't saved" {
  set_time_limit(120s)
  plays = List.filled_by(4, _ => each(Play.all))
  var game = Game(1), shows_work = Map<Int, Bool>()
  game.storage.is_full = true
  for play in plays {
    _ = game.press(match play {
      :win => "r{left}{winning_keys[(game.app.number + 1) % 2].join("")}\r\r"
      :add_a_stop => "e"
      :see_answer => "r\r\rs"
      :undo_all => "u".repeat(changes_to_undo(game.app.desk))
      :clear_board => "r"
      :next_day => "n"
      :previous_day => "p"
    })

    top = game.press(if game.app.phase is :results(_) { "\r" } else { "" }).lines().first_items(4)
    shows_work[game.app.number] = top.any(line => line.contains("★") or line.contains("▒"))

    var leaving = copy game
    asks = leaving.press("q").contains("Quit?")
    expect leaving.session.has_quit() != asks
    if shows_work.any((_, shown) => shown) { expect asks }
  }

  game.storage.is_full = false
  expect not game.press("q").contains("Quit?") and game.session.has_quit()
  expect game.storage.book == game.app.logbook()
}
