// Draws plans and reads their screens, for the tests that compare those with the model's day.
import random { Rng }
import ./calendar
import ./day { Day, Party, clock }
import ./model { Traveler }
import ./player { Game, down, left, right, up }

// The narrowest screen, so that anything that's cut off shows, and too tall to scroll.
pub const columns = 80
const rows = 70

// Random plans nearly all break a rule, so these are a few edits away from a winning one.
pub fn drawn_game(edit rng: Rng) -> Game {
  var game = Game(rng.between(1, calendar.last_day), (columns, rows))
  game.app.show_answer()
  for _ in 0..rng.below(4) {
    change = match rng.below(4) {
      0 => "{"abcdefgh"[rng.below(8)..][..1]}"
      1 => "{"x[]"[rng.below(3)..][..1]}"
      2 => "+".repeat(rng.between(1, 4))
      else => "{rng.between(1, 9)}"
    }

    side = if rng.chance(0.5) { left } else { right }
    _ = game.press(side + up.repeat(9) + down.repeat(rng.between(1, 6)) + change)
  }

  game
}

// A flight on the board: its row, and the riders that are nested under it.
pub data Block { row: Text, riders: Text = "" }

// Pelican's flights, and then Tern's.
pub fn read_board(screen: Str) -> List<Block> {
  var blocks = List<Block>()
  for side in 0..2 {
    for line in screen.lines()[2..] {
      cells = line.pad_end(columns).char_list()[side * columns / 2..][..columns / 2]
      text = cells.map(cell => "{cell}").join("")
      if text.is_blank() { break }
      if text.contains("→") {
        blocks.push(Block { row: text.trim() })
      } else if not text.contains("waits") {
        blocks[blocks.size - 1].riders.add(text)
      }
    }
  }

  blocks
}

pub fn Block.is_marked(self) -> Bool { not @row.ends_with("kg free") }

// The mark beside a party whose flights can all be flown, and then its line in the results.
pub fn fate_in_the_model(today: Day, party: Party, traveler: Traveler) -> (Text, Text) {
  island = traveler.here else panic("the planes have landed")
  landed = clock(traveler.since - 1)
  if not traveler.has_flown { return ("-", "still at {island.title}") }
  if island != party.home {
    return ("at {island.letter()}", "stranded at {island.title}")
  }

  if traveler.since > today.sunset { return ("too late", "home after dark, at {landed}") }
  ("✓ {landed}", "home at {landed}")
}
