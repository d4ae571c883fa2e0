// These tests read the screens for drawn plans, and compare what they show with the model's day.
import random { Rng }
import ./calendar
import ./day { Day, Party, clock }
import ./islands { Island }
import ./model { Traveler, worth }
import ./planes { Plane, allowance }
import ./player { Game, down, left, right, up }

// The narrowest screen, so that anything that's cut off shows, and too tall to scroll.
pub const columns = 80
const rows = 70

// Random plans nearly all break a rule, so these are a few edits away from a winning one.
pub fn drawn_game(edit rng: Rng) -> Game {
  var game = Game(rng.between(1, calendar.last_day), (columns, rows))
  game.app.show_answer()
  for _ in 0..rng.below(4) {
    change = match rng.below(4) {
      0 => "{"abcdefgh"[rng.below(8)..][..1]}"
      1 => "{"x[]"[rng.below(3)..][..1]}"
      2 => "+".repeat(rng.between(1, 4))
      else => "{rng.between(1, 9)}"
    }

    side = if rng.chance(0.5) { left } else { right }
    _ = game.press(side + up.repeat(9) + down.repeat(rng.between(1, 6)) + change)
  }

  game
}

// A flight on the board: its row, and the riders that are nested under it.
pub data Block { row: Text, riders: Text = "" }

// Pelican's flights, and then Tern's.
pub fn read_board(screen: Str) -> List<Block> {
  var blocks = List<Block>()
  for side in 0..2 {
    for line in screen.lines()[2..] {
      cells = line.pad_end(columns).char_list()[side * columns / 2..][..columns / 2]
      text = cells.map(cell => "{cell}").join("")
      if text.is_blank() { break }
      if text.contains("→") {
        blocks.push(Block { row: text.trim() })
      } else if not text.contains("waits") {
        blocks[blocks.size - 1].riders.add(text)
      }
    }
  }

  blocks
}

pub fn Block.is_marked(self) -> Bool { not @row.ends_with("kg free") }

test "the airfields give the time that a flight would take, and what each runway allows" {
  (plane, from, to) = (each(Plane.all), each(Island.all), each(Island.all))
  var game = Game(1)
  screen = game.press("\t{if plane == :tern { right } else { left }}{from.letter()}")
  (_, some(rest)) =
    screen.cut_text("{to.letter().lower_ascii()} {to.title}  ") else panic("every island is listed")
  row = rest.lines()[0].words().list().join(" ")

  _ = game.press("{to.letter()}")
  flight = game.model().log[1].flight
  minutes = if to == from { "" } else { "{flight.lands - flight.leaves} " }
  services = (if to.sells_fuel { " fuel" } else { "" }) + if to.is_lit { " lit" } else { "" }
  expect row == (allowance(plane, to).map(limit => "{minutes}{limit}{services}") else "can't land")
}

// The mark beside a party whose flights can all be flown, and then its line in the results.
fn fate(today: Day, party: Party, traveler: Traveler) -> (Text, Text) {
  island = traveler.here else panic("the planes have landed")
  landed = clock(traveler.since - 1)
  if not traveler.has_flown { return ("-", "still at {island.title}") }
  if island != party.home {
    return ("at {island.letter()}", "stranded at {island.title}")
  }

  if traveler.since > today.sunset { return ("too late", "home after dark, at {landed}") }
  ("✓ {landed}", "home at {landed}")
}

test "each traveler's mark says where the plan leaves them" {
  set_time_limit(120s)
  var rng = random.new(3), seen = Set<Text>()
  for _ in 0..300 {
    var game = drawn_game(edit rng)
    (screen, flown, today) = (game.press(""), game.model(), copy game.app.desk.day())
    blocks = read_board(screen)
    heading =
      screen.lines().find_where(line => line.starts_with(" Travelers")) else panic("it's listed")
    for id, party in today.parties {
      mark = if flown.travelers[id].has_missed {
        "missed"
      } else if blocks.any(block => block.is_marked() and block.riders.contains(" {party.name}")) {
        "grounded"
      } else {
        fate(today, party, flown.travelers[id]).0
      }

      line = screen.lines()[heading + 1 + id]
      ready = if party.ready > today.opens { clock(party.ready) } else { "     " }
      expect line.starts_with(" {id + 1} {party.name}")
      expect line.contains(
        " {party.weight} {party.from.letter()}→{party.home.letter()}  {ready}  {mark}"
      )
      seen.add(mark.cut(' ').0)
    }
  }

  expect seen == Set.of(["missed", "grounded", "✓", "too", "at", "-"])
}

test "the results give each party's fate, and points that add up to the score" {
  set_time_limit(120s)
  var rng = random.new(4), seen = Set<Text>()
  for _ in 0..400 {
    var game = drawn_game(edit rng)
    (flown, today) = (game.model(), copy game.app.desk.day())
    if not flown.keeps_the_rules() { continue }

    screen = game.press("\r\r")
    var total = 0
    for id, party in today.parties {
      ending = fate(today, party, flown.travelers[id]).1
      earned = if ending.starts_with("home at") { worth(party) } else { 0 }
      points = if earned > 0 { "+{earned} " } else { "" }
      expect screen.lines()[3 + id].words().list().join(" ")
        == "{points}{party.name} for {party.home.title} {ending}"
      total += earned
      seen.add(ending.first_bytes(7))
    }

    possible = today.parties.sum(party => worth(party))
    expect total == flown.points
      and screen.contains("{model.stars(today, total)}  {total} of {possible} points")
  }

  expect seen == Set.of(["home at", "home af", "strande", "still a"])
}
