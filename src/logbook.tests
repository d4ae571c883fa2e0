import codec
import ./desk { Best }
import ./fixtures { leg, route }
import ./islands { Island }
import ./model
import ./plan { Leg, Plan }
import ./planes { Plane }
import ./player { Game, down, screen_after, up }

fn book_after(keys: Str) -> Logbook {
  var game = Game(1)
  _ = game.press(keys)
  game.app.logbook()
}

// This has every part of a logbook: a best, an answer that was seen, and a grounded plan that
// waits.
fn sample() -> Logbook { book_after("b1a2\r\rsnbca2+{up}1") }

fn with_first_page(take page: Page) -> List<u8> {
  var book = Logbook {}
  book.pages[1] = page
  encode(book)
}

fn by_pelican(legs: [Leg]) -> Plan { Plan { pelican: route(legs) } }

test "a logbook brings back the open day, and each day's plan, best and answer" {
  var game = Game.load(encode(sample()))
  expect game.app.logbook() == sample()
  game.expect_after("", ["Day 2:", "waits 5 min at Conch Cay"])
  game.expect_after("p\r\r", ["these stars aren't kept"])
  game.expect_after("\rm", ["★★☆", "50 of 65 points"])
}

// The built game saved this before it had the w key. Players have such files, so leave it as it is.
const saved_before_w = """
  49736c616e6420486f7070657220446179206c6f67626f6f6b0aef8c96e0822f3e47d86601833814d97015b582d97053
  db82393fa48381412fa203610a2bb68ec5c0144a410000c0961741010081412f60183282393fa48381412fa203610a2b
  b68ec5c0144a410000c0961741010081412fa203610a2bb68ec5c00524410200c00ca74103000102833814d97015b5e0
  82393fa48381412fa303610a2bb68ec5c0144a4000c02ecf410000c096174201000581412f600003833814d97015b582
  d97053db82393fa48381412fa303610a2bb68ec5c02ecf410200c096174000c00ca741030581412f60184182393fa483
  81412fa103610a2bb68ec5c00ca741030f81412f600003
  """

test "a logbook from before w opens with every plan and best as it was" {
  game = Game.load(codec.from_hex(saved_before_w.replace("\n", "")) else panic("it's in hex"))
  var expected = Logbook { open_day: 3 }
  expected.pages[1] = Page {
    plan: calendar.puzzle_for(1).answer,
    best: Best { points: 50, plan: by_pelican([leg(:bellerive, [0]), leg(:anselm, [1])]) },
    has_seen_answer: true,
  }

  expected.pages[2] = Page {
    plan: by_pelican([leg(:bellerive), leg(:conch_cay, [0]), leg(:anselm, [1, 0], 5)]),
  }

  // One of these waits is too short, and the other is a minute longer than w would make it.
  expected.pages[3] = Page {
    plan: by_pelican([leg(:galleon, [3], 15)]),
    best: Best {
      points: 65,
      plan: by_pelican([leg(:conch_cay, [2]), leg(:anselm), leg(:galleon, [3], 5)]),
    },
  }

  expect game.app.logbook() == expected
}

test "a day that was only opened has no page" {
  expect book_after("nbunnp") == Logbook { open_day: 3 }
}

test "a logbook that's cut short, added to or changed in any bit is refused" {
  contents = encode(sample())
  expect decode(contents + [0]) fails :damaged
  for at in 0..contents.size {
    expected: Refusal = if at < heading.size { :not_a_logbook } else { :damaged }
    expect refusal(contents[..at]) == expected
    for bit in 0..8 {
      var changed = copy contents
      changed[at] ^= u8(1 << bit)
      expect refusal(changed) == expected
    }
  }
}

fn refusal(contents: [u8]) -> Refusal? {
  _ = Game.load(contents) catch e { return e }
  none
}

// From here on, the logbooks are altered by someone who has also mended the checksum.

test "a best is refused unless its plan can be flown, for just those points" {
  fair = by_pelican([leg(:bellerive, [0])])
  expect refusal(with_first_page(Page { best: Best { points: 30, plan: fair } })) is none
  best = each(
    Best { points: 65, plan: fair },
    Best { points: 25, plan: fair },
    Best { points: -1, plan: Plan {} },
    Best { points: 30, plan: by_pelican([leg(:bellerive, [0]), leg(:frigate)]) },
  )
  expect refusal(with_first_page(Page { best })) == :damaged
}

test "a rider who isn't traveling that day is refused" {
  legs = route([leg(:esperance, [4])])
  seated = each(Plan { pelican: legs }, Plan { tern: legs })
  page = each(Page { plan: seated }, Page { best: Best { points: 0, plan: seated } })
  expect refusal(with_first_page(page)) == :damaged
}

// Edits and flies the plan and the best, and visits every screen.
fn Game.tour(edit self) {
  for keys in [down, "+", "-", "1", "w", "]", "x", "uuuuuu\r", "\r", "\rm\r", "\r", "y", "\r"] {
    _ = @press(keys)
  }
}

test "the longest waits can be shown and flown, and + makes them no longer" {
  legs =
    List.filled_by(200, i => leg(if i % 2 == 0 { :galleon } else { :anselm }, [], 1_000_000_000))
  var game = Game.load(with_first_page(Page { plan: by_pelican(legs) }))
  game.expect_after("{down}+", ["waits 1000000000 min"])
  game.expect_after("\r", ["Enter skip to the score"])
  game.expect_after("\r", ["0 of 65 points"])
  expect refusal(encode(game.app.logbook())) is none
}

test "a logbook with any byte altered is refused, or else plays on and opens again" {
  set_time_limit(120s)
  body = bytes.encode(sample())
  var opened = 0
  for at, byte in body {
    for other in [byte +% 1, byte -% 1, byte +% 8, byte ^ 0x80] {
      var altered = copy body
      altered[at] = other
      contents = concat([heading, crc.crc32(0, altered).be_bytes(), altered])
      var game = Game.load(contents) catch :damaged { continue }
      for number, _ in game.app.logbook().pages {
        game.app.open_day(number)
        game.tour()
      }

      expect refusal(encode(game.app.logbook())) is none
      opened += 1
    }
  }

  expect opened > 20
}

test "any plan in a logbook is refused, or else is flown only if the model allows it" (
  stops: List<(Plane, Island, List<u8>, u8)>,
) {
  set_time_limit(120s)
  var drawn = Plan {}
  for (plane, to, riders, wait) in stops {
    ids: List<Size> = Set.of(riders.map(id => Size(id % 5))).keys()
    drawn.route(plane).legs.push(leg(to, ids, wait))
  }

  var game = Game.load(with_first_page(Page { plan: drawn })) catch :damaged {
    expect (drawn.pelican.legs + drawn.tern.legs).any(each => each.riders.has(4))
    return
  }

  flown = model.fly(game.app.desk.day(), drawn)
  _ = game.press("\r")
  expect (game.app.phase is :flying(_, _)) == flown.keeps_the_rules()
  expect game.app.desk.best?.points == if flown.keeps_the_rules() { flown.points } else { none }
}

test "a party that's listed many times is asked about once by w, and leaves a call its ending" {
  var game = Game.load(with_first_page(Page {
    plan: by_pelican([leg(:bellerive, List.filled(200_000, Size(0)))]),
  }))

  game.expect_after("{down}w\r", ["Baptiste, Baptiste, Baptiste and 199997 more."])
}

test "a party that's listed twice on a flight weighs and scores once" {
  var game = Game.load(with_first_page(Page { plan: by_pelican([leg(:bellerive, [0, 0])]) }))
  expect game.press(down) == screen_after(1, "b1")
  game.tour()
}
