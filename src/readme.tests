import ./player { Game, right, up }

test "the example in README.md runs as shown" {
  var game = Game(1)
  game.expect_after("b1a2", ["A→B 17:06", "└ 1 Baptiste", "B→A 17:37", "└ 2 Okoro"])
  game.expect_after("{right}h3g4", ["└ 3 Mail", "└ 4 Dr Singh"])
  game.expect_after("\r\r", ["★★★  65 of 65 points"])
  expect game.press("nbca2{up}1").lines()[..7].join("\n") == """
     Day 2: Fuel for later         16:15 to sunset 17:50         2 flights grounded
     Pelican from Anselm 8 seats ──────────  Tern from Galleon 5 seats ────────────
     16:15 A→B 16:36 ▒▒▒······· 703 kg free
    ▸16:46 B→C 17:11 ▒▒▒▒██████ 44 kg over
      └ 1 Laurent
     17:21 C→A 17:44 ▒▒▒███████ 79 kg over
      └ 1 Laurent 2 Lobsters
    """

  game.expect_after("[", ["▸16:15 A→C", "└ 1 Laurent 2 Lobsters", "55 of 90 points"])
}
