import random
import ./screens { drawn_game, fate_in_the_model, read_board }

test "each traveler's mark says where the plan leaves them" {
  set_time_limit(120s)
  var rng = random.new(3), seen = Set<Text>()
  for _ in 0..300 {
    var game = drawn_game(edit rng)
    (screen, flown, today) = (game.press(""), game.model(), copy game.app.desk.day())
    blocks = read_board(screen)
    heading =
      screen.lines().find_where(line => line.starts_with(" Travelers")) else panic("it's listed")
    for id, party in today.parties {
      expected = if flown.travelers[id].has_missed {
        "missed"
      } else if blocks.any(block => block.is_marked() and block.riders.contains(" {party.name}")) {
        "grounded"
      } else {
        fate_in_the_model(today, party, flown.travelers[id]).0
      }

      line = screen.lines()[heading + 1 + id]
      ready = if party.ready > today.opens { clock(party.ready) } else { "     " }
      expect line.starts_with(" {id + 1} {party.name}")
      expect line.contains(
        " {party.weight} {party.from.letter()}→{party.home.letter()}  {ready}  {expected}"
      )
      seen.add(expected.cut(' ').0)
    }
  }

  expect seen == Set.of(["missed", "grounded", "✓", "too", "at", "-"])
}
