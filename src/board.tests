import random
import ./calendar
import ./model { Entry, Flown, worth }
import ./player { down, expect_on_day, right, screen_after, up }
import ./screens { Block, drawn_game, read_board }

test "a later stop takes weight from an earlier flight" {
  expect_on_day(2, "ba", ["A→B 16:36 ▒▒········ 784 kg free"])
  expect_on_day(2, "bca", ["A→B 16:36 ▒▒▒······· 703 kg free"])
}

test "the other order of stops makes room for the same people" {
  keys = "bca2{up}1"
  expect_on_day(2, keys, ["44 kg over"])
  expect_on_day(2, "{keys}[", [" 7 kg free", "└ 1 Laurent 2 Lobsters"])
  expect_on_day(2, "{keys}[{down}2", [" 37 kg free"])
}

test "a flight that breaks a rule is marked" {
  expect_on_day(1, "f", ["no runway"])
  expect_on_day(1, "bcb", ["after dark"])
}

test "a connection is missed until the second plane waits for it" {
  keys = "ca1{right}af1"
  expect_on_day(3, keys + "+++", ["1 not there", "170 C→F         missed"])
  expect_on_day(3, keys + "+++++-", ["waits 20 min at Anselm", "170 C→F         ✓ 17:35"])
}

test "a long route scrolls to the selected flight" {
  expect_on_day(1, "ea".repeat(20), ["↑ Pelican's earlier flights", "▸13:33 E→A"])
  expect_on_day(1, "ea".repeat(20) + up.repeat(40), ["↓ more"])
}

test "riders that don't fit on one row go on to the next" {
  screen = screen_after(12, "g123456789")
  for id, party in calendar.puzzle_for(12).day.parties {
    expect screen.count("{id + 1} {party.name}") == 2
  }
}

// On a drawn game's screen, a gauge's ten cells stand for what the runway allows.
fn gauge_cells(weight: Int, limit: Int) -> Int {
  (F64(10 * weight) / F64(limit)).round().to_int_clamped(0, 10)
}

fn check_block(today: Day, block: Block, entry: Entry, flown: Flown) {
  flight = entry.flight
  expect block.row.contains(
    "{clock(flight.leaves)} {flight.from.letter()}→{flight.to.letter()} {clock(flight.lands)}"
  )
  for id, party in today.parties {
    expect block.riders.contains("{id + 1} {party.name}") == flight.riders.has(id)
  }

  // The model doesn't say where a party is once it has missed a flight.
  if not entry.is_legal { expect block.is_marked() }
  if entry.is_legal and not flight.riders.any(id => flown.travelers[id].has_missed) {
    expect not block.is_marked()
  }

  limit = allowance(flight.plane, flight.from) else return
  load = flight.fuel + entry.weight
  expect block.row.count("▒") == gauge_cells(flight.fuel, limit)
  expect block.row.count("▒") + block.row.count("█") == gauge_cells(load, limit)
  if not block.is_marked() { expect block.row.ends_with(" {limit - load} kg free") }
  if block.row.ends_with("over") { expect block.row.ends_with(" {load - limit} kg over") }
}

test "the board shows each flight's times, riders and free weight, and marks what's grounded" {
  set_time_limit(120s)
  var rng = random.new(1), allowed = 0, refused = 0
  for _ in 0..400 {
    var game = drawn_game(edit rng)
    (screen, flown, today) = (game.press(""), game.model(), copy game.app.desk.day())
    blocks = read_board(screen)
    expect blocks.size == flown.log.size
    for i, entry in flown.log { check_block(today, blocks[i], entry, flown) }

    marked = blocks.count(block => block.is_marked())
    expect (marked == 0) == flown.keeps_the_rules()
    expect screen.lines()[0].contains(
      if marked == 0 {
        " {flown.points} of {today.parties.sum(party => worth(party))} points"
      } else {
        " {marked} {if marked == 1 { "flight" } else { "flights" }} grounded"
      }
    )

    _ = game.press("\r")
    expect (game.app.phase is :flying(_, _)) == (marked == 0)
    if marked == 0 { allowed += 1 } else { refused += 1 }
  }

  expect allowed > 100 and refused > 100
}
