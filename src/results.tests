import random
import ./model { worth }
import ./player { Game, escape, expect_on_day, left, right, screen_after, win_day_one }
import ./screens { drawn_game, fate_in_the_model }

test "flying the day shows who got home, and the score" {
  expect_on_day(1, "{win_day_one}\r\r", [
    "+30  Baptiste    for Bellerive  home at 17:06",
    "★★★  65 of 65 points",
  ])
}

test "those who don't get home before sunset score nothing" {
  expect_on_day(1, "e1{right}h3++g4++\r\r", [
    "stranded at Esperance",
    "still at Bellerive",
    "home after dark, at 17:53",
    "☆☆☆  5 of 65 points",
  ])
}

test "Esc leaves each screen, and the verdict follows the stars" {
  var game = Game(1)
  expect game.press("b1?{escape}") == screen_after(1, "b1")
  game.expect_after("\r{escape}", ["☆☆☆  30 of 65 points", "The waiting rooms are still full."])
  game.expect_after(escape, ["▸16:45 A→B"])
  game.expect_after("{right}h3\r\r", ["35 of 65", "A lot of people are looking for a bed tonight."])
  game.expect_after("\r{left}a2\r\r", ["55 of 65", "Nearly! Is there a way to get the rest home?"])
  game.expect_after("\r{right}g4\r\r", ["65 of 65", "Everyone is home before sunset."])
}

test "the busiest day's results fit on the smallest screen, above the sunset" {
  screen = screen_after(12, "\r\rs\r\r")
  expect screen.count("home at") == 9
    and screen.contains("▄▄██████▄▄")
    and screen.contains("n next day")
}

test "the results give each party's fate, and points that add up to the score" {
  set_time_limit(120s)
  var rng = random.new(4), seen = Set<Text>()
  for _ in 0..400 {
    var game = drawn_game(edit rng)
    (flown, today) = (game.model(), copy game.app.desk.day())
    if not flown.keeps_the_rules() { continue }

    screen = game.press("\r\r")
    var total = 0
    for id, party in today.parties {
      ending = fate_in_the_model(today, party, flown.travelers[id]).1
      earned = if ending.starts_with("home at") { worth(party) } else { 0 }
      points = if earned > 0 { "+{earned} " } else { "" }
      expect screen.lines()[3 + id].words().list().join(" ")
        == "{points}{party.name} for {party.home.title} {ending}"
      total += earned
      seen.add(ending.first_bytes(7))
    }

    possible = today.parties.sum(party => worth(party))
    expect total == flown.points
      and screen.contains("{model.stars(today, total)}  {total} of {possible} points")
  }

  expect seen == Set.of(["home at", "home af", "strande", "still a"])
}
