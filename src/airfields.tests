import ./player { Game, expect_on_day, left, right }

test "the airfields are listed from the selected stop" {
  expect_on_day(1, "\t", ["g Galleon       37      940  fuel lit", "f Frigate      can't land"])
  expect_on_day(1, "\t{right}a", ["f Frigate       36      380"])
}

test "the airfields give the time that a flight would take, and what each runway allows" {
  (plane, from, to) = (each(Plane.all), each(Island.all), each(Island.all))
  var game = Game(1)
  screen = game.press("\t{if plane == :tern { right } else { left }}{from.letter()}")
  (_, some(rest)) =
    screen.cut_text("{to.letter().lower_ascii()} {to.title}  ") else panic("every island is listed")
  row = rest.lines()[0].words().list().join(" ")

  _ = game.press("{to.letter()}")
  flight = game.model().log[1].flight
  minutes = if to == from { "" } else { "{flight.lands - flight.leaves} " }
  services = (if to.sells_fuel { " fuel" } else { "" }) + if to.is_lit { " lit" } else { "" }
  expect row == (allowance(plane, to).map(limit => "{minutes}{limit}{services}") else "can't land")
}
