// These tests run whole games on a simulated machine, which has a disk.
import sim
import system { FakeDisk }
import extra/tui
import server/scenarios {
  CommandResult, DiskFault, HostProcess, becomes_true, main_host, power_loss, read_file_bytes,
  remove_file, run_command, set_disk_fault, start_command, write_file,
}
import ./desk { Best, Page }
import ./main
import ./plan { Leg, Plan, Route }
import ./player { Game, down, escape, left, right, screen_after, up, win_day_one }

// Plays the scene on a machine that has the game, an empty disk and these environment variables.
fn on_a_machine(variables: [Str] = [], scene: fn()) {
  scenarios.run(main.main, autostart: false, settings: variables, scene)
}

fn screen(game: HostProcess) -> Text {
  var pane = tui.Pane.new(80, 24, 0)
  _ = pane.push(game.terminal_output().bytes)
  pane.frame(0).text()
}

// Types the keys, and waits for the screen to show the text.
fn press(game: HostProcess, keys: Str, expected: Str) {
  game.type_text(keys)
  _ = becomes_true(1s, () => screen(game).contains(expected))
  expect screen(game).contains(expected)
}

fn start(arguments: Str = "--logbook year") -> HostProcess {
  game = start_command(arguments, has_terminal: true)
  press(game, "", "Travelers")
  game
}

fn quit(game: HostProcess) {
  game.type_text("q")
  expect game.wait_for_exit(1s) == 0
}

fn quit_unsaved(game: HostProcess) {
  press(game, "q", "Quit?")
  game.type_text("y")
  expect game.wait_for_exit(1s) == 0
}

fn expect_refusal(arguments: Str, reason: Str) {
  CommandResult { exit_code, stdout, stderr } = run_command(arguments)
  expect exit_code == 1 and stdout == "" and stderr.lines().size == 1
  expect stderr.starts_with("island-hopper: ") and stderr.contains(reason)
}

fn make_link(target: Path, at: Path) {
  main_host().run_function(() => file_details.make_symlink(target, at) catch e { panic("{e}") })
}

fn make_hard_link(from: Path, at: Path) {
  main_host().run_function(() => file_details.make_hard_link(from, at) catch e { panic("{e}") })
}

// `remove_file` doesn't remove a link or a folder.
fn unlink(path: Path) {
  main_host().run_function(() => io.remove(path) catch e { panic("{e}") })
}

test "the logbook is the file that's named, or else the one in the home folder" with scenarios {
  on_a_machine(["HOME=/home/ann"], () => {
    write_file("/home/ann/.island-hopper", logbook.encode(Logbook { open_day: 2 }))
    write_file("year", logbook.encode(Logbook { open_day: 3 }))
    for (arguments, number) in [
      ("", 2),
      ("--logbook year", 3),
      ("--logbook new", 1),
      ("--day 1", 1),
    ] {
      game = start(arguments)
      expect screen(game).contains("Day {number}:")
      quit(game)
    }
  })
}

test "a game leaves every file as it was, apart from its logbook and the lock" with scenarios {
  (arguments, book) = each(
    ("", "/home/ann/.island-hopper"),
    ("--logbook papers/year", "papers/year"),
    ("--logbook link", "papers/year"),
  )
  on_a_machine(["HOME=/home/ann"], () => {
    for name in ["/home/ann/.island-hopper", "papers/year", "papers/year.bak", "year"] {
      write_file(name, logbook.encode(Logbook {}))
    }

    make_link("papers/year", "link")
    var expected = main_host().edit_disk(disk => copy disk.files), twin = Game(1)
    keys = "b1+w\r\rsm??y\rn"
    _ = twin.press(keys)
    expected[book] = logbook.encode(twin.app.logbook())
    expected["{book}.lock"] = []

    game = start(arguments)
    press(game, keys, "Day 2:")
    quit(game)
    expect main_host().edit_disk(disk => copy disk.files) == expected
  })
}

test "a file that's damaged or isn't a logbook is refused, and left as it was" with scenarios {
  on_a_machine(() => {
    fresh = logbook.encode(Logbook {})
    var forged = Logbook {}
    forged.pages[200] = Page { best: Best { points: 65, plan: Plan {} } }
    cases: List<(List<u8>, Text)> = [
      ("hello".bytes, "it isn't a logbook"),
      ([], "it isn't a logbook"),
      (fresh[..fresh.size - 1], "it's damaged"),
      (fresh + List.filled(max_bytes, u8(0)), "too large"),
      (logbook.encode(forged), "it's damaged"),
    ]
    for (contents, reason) in cases {
      write_file("year", contents)
      expect_refusal("--logbook year --day 2", reason)
      expect read_file_bytes("year") == contents
    }
  })
}

test "a logbook that can't be read or has nowhere to go is refused" with scenarios {
  on_a_machine(() => {
    write_file("papers/year", "hello")
    expect_refusal("", "there's no home folder")
    expect_refusal("--logbook nowhere/year", "its folder is missing")
    expect_refusal("--logbook papers", "it's a folder")
    expect_refusal("--logbook papers/year", "it isn't a logbook")
    main_host().edit_disk(disk => disk.denied.push("papers/year"))
    expect_refusal("--logbook papers/year", "access is denied")
    expect main_host().edit_disk(disk => disk.files.keys()) == ["papers/year"]
  })
}

test "a second game is kept out, by any name, until the first is killed" with scenarios {
  on_a_machine(() => {
    make_link("year", "link")
    first = start()
    for name in ["year", "./year", "link"] {
      expect_refusal("--logbook {name}", "another game is using it")
    }

    quit(start("--logbook another"))
    first.signal(:kill)
    quit(start())
  })
}

test "a hard link to a logbook is a copy, which a second game can play on" with scenarios {
  on_a_machine(() => {
    earlier = start()
    press(earlier, "b", "A→B 17:06")
    quit(earlier)
    make_hard_link("year", "link")

    (first, second) = (start(), start("--logbook link"))
    press(second, "{down}1", "30 of 65 points")
    expect not screen(second).contains("Not saved")
    quit(first)
    quit(second)

    expect screen(start("--logbook link")).contains("30 of 65 points")
    expect screen(start()) == screen_after(1, "b{up}")
  })
}

test "of games that start together, just one gets the logbook" with scenarios {
  on_a_machine(() => simulate(only: [], () => {
    games = List.filled_by(3, _ => start_command("--logbook year", has_terminal: true))
    endings = games.map(game => game.wait_for_exit(5s))
    expect endings.count(code => code is none) == 1 and endings.count(code => code == 1) == 2
  }))
}

// Wins day 1, and leaves day 2 open with a plan that's grounded.
fn play_two_days(game: HostProcess) {
  press(game, "{win_day_one}\r\r", "65 of 65 points")
  press(game, "nbca2{up}1", "2 flights grounded")
}

test "a restart brings back the open day and every plan, but nothing to undo" with scenarios {
  on_a_machine(() => {
    first = start()
    play_two_days(first)
    quit(first)

    game = start()
    opening = screen(game)
    for text in ["Day 2:", "2 flights grounded", "44 kg over", "79 kg over"] {
      expect opening.contains(text)
    }

    press(game, "u\t", "lifts kg")
    press(game, "\t", opening)
    press(game, "\r", "44 kg overweight")
    press(game, "p", "First rounds ★★★")
    expect screen(game).count("kg free") == 4
    quit(game)

    whole = read_file_bytes("year") else panic("it was saved")
    write_file("year", whole[..whole.size / 2])
    expect_refusal("--logbook year", "it's damaged")
    expect read_file_bytes("year") == whole[..whole.size / 2]
  })
}

test "the best plan outlasts a worse one and a restart" with scenarios {
  on_a_machine(() => {
    first = start()
    press(first, "b1a2\r\r\rrb1\r\r", "☆☆☆  30 of 65 points")
    quit(first)

    game = start()
    expect screen(game).contains("★★☆") and screen(game).contains("30 of 65 points")
    press(game, "m", "50 of 65 points")
    press(game, "mu", "30 of 65 points")
  })
}

test "a best plan keeps the wait that w gave it, to the minute" with scenarios {
  on_a_machine(() => {
    first = start("--logbook year --day 3")
    press(first, "c3ag4w\r\r", "★☆☆  65 of 115 points")
    press(first, "\rr", " 0 of 115 points")
    quit(first)

    game = start()
    expect screen(game).contains("A change of plane ★☆☆") and not screen(game).contains("kg free")
    press(game, "m", "65 of 115 points")
    expect screen(game).contains("waits 4 min at Anselm") and screen(game).count("kg free") == 3
  })
}

test "killing the game doesn't make it forget that the answer was shown" with scenarios {
  on_a_machine(() => {
    first = start()
    press(first, "b1a2\r\rs", "65 of 65 points")
    first.signal(:kill)

    game = start()
    press(game, "\r\r", "these stars aren't kept")
    expect screen(game).contains("65 of 65 points")
    press(game, "\r", "First rounds ★★☆")
    press(game, "m", "50 of 65 points")
  })
}

test "points count even if Ctrl-C comes while the planes are in the air" with scenarios {
  on_a_machine(() => {
    first = start()
    play_two_days(first)
    press(first, "ng4{"+".repeat(14)}\r", "skip to the score")
    first.type_text("\x03")
    expect first.wait_for_exit(1s) == 130

    game = start("--logbook year --day 40")
    press(game, "y", "4 of 1095 stars, and 1 day with three")
    for text in ["January   3 + 1 · ", "February  {"· ".repeat(27)}·", "Day 40, 9 February"] {
      expect screen(game).contains(text)
    }

    press(game, up + left.repeat(6), "60 of 115 points")
    quit(game)
    expect screen(start()).contains("Day 40:")
  })
}

test "a game keeps others out after it has saved, and goes on saving" with scenarios {
  on_a_machine(() => {
    game = start()
    press(game, "b", "A→B 17:06")
    before = read_file_bytes("year")
    expect_refusal("--logbook year --day 9", "another game is using it")
    expect read_file_bytes("year") == before
    press(game, "1", "30 of 65 points")
    quit(game)
    expect screen(start()).contains("30 of 65 points")
  })
}

test "play goes on while the disk is full, and the next change saves it all" with scenarios {
  on_a_machine(() => {
    game = start()
    press(game, "b", "A→B 17:06")
    set_disk_fault(:full)
    press(game, "1", "└ 1 Baptiste")
    expect screen(game).contains("Not saved")
    press(game, "q", "Quit?")
    press(game, "n\t", "lifts kg")
    set_disk_fault(:ok)
    press(game, "a", "17:16 B→A")
    expect not screen(game).contains("Not saved")
    quit(game)

    next = screen(start())
    expect next.contains("└ 1 Baptiste") and next.contains("17:16 B→A") and next.count("└") == 1
  })
}

const left_alone = "Not saved: something else changed the logbook, so it's being left alone."

fn play_a_winning_game(arguments: Str) {
  game = start(arguments)
  press(game, "{win_day_one}\r\r\r", "First rounds ★★★")
  quit(game)
}

test "a backup that's copied in during a game is left alone" with scenarios {
  on_a_machine(() => {
    play_a_winning_game("--logbook backup")
    backup = read_file_bytes("backup") else panic("it was saved")
    game = start()
    press(game, "b", "A→B 17:06")
    write_file("year", backup)
    press(game, "1", "30 of 65 points")
    expect screen(game).contains(left_alone)
    for (keys, text) in [
      ("?", "Island Hopper Day"),
      ("\ry", "The year:"),
      ("\r\r", "skip to"),
      ("\r", "the sun set"),
    ] {
      press(game, keys, text)
      expect screen(game).contains(left_alone)
    }

    quit_unsaved(game)
    expect read_file_bytes("year") == backup
    expect screen(start()).contains("Day 1: First rounds ★★★")
  })
}

test "an answer that's seen while saves fail is forgotten" with scenarios {
  on_a_machine(() => {
    first = start()
    press(first, "b1\r\r", "☆☆☆  30 of 65 points")
    backup = read_file_bytes("year") else panic("it was saved")
    write_file("year", "hello")
    press(first, "s", "65 of 65 points")
    answer = screen(first)
    expect answer.contains(left_alone)
    press(first, "q", "Quit?")
    press(first, escape, answer)
    quit_unsaved(first)

    write_file("year", backup)
    game = start()
    expect screen(game) == screen_after(1, "b1\r\r\r{up}")
    press(game, "{down}a2{right}h3g4\r\r\r", "First rounds ★★★")
  })
}

test "a file behind a new link is left alone, and saves resume once the link is gone"
    with scenarios {
  on_a_machine(() => {
    write_file("letter", "hello")
    game = start()
    press(game, "b", "A→B 17:06")
    remove_file("year")
    make_link("letter", "year")
    press(game, "1", left_alone)
    expect read_file_bytes("letter") == "hello".bytes
    unlink("year")
    press(game, "a", "17:16 B→A")
    expect not screen(game).contains("Not saved")
    quit(game)

    next = screen(start())
    for text in ["16:45 A→B", "└ 1 Baptiste", "17:16 B→A"] { expect next.contains(text) }
  })
}

test "a game whose lock was deleted leaves a second game's stars alone" with scenarios {
  on_a_machine(() => {
    first = start()
    remove_file("year.lock")
    play_a_winning_game("--logbook year")
    press(first, "n", "Day 2:")
    expect screen(first).contains(left_alone)
    quit_unsaved(first)
    expect screen(start()).contains("Day 1: First rounds ★★★")
  })
}

// What something else can leave at the logbook's name.
type Leftover =
  | nothing
  | same_bytes
  | bytes_of_a_try(Size)  // an earlier save's, whether or not that worked
  | other_bytes(List<u8>)
  | huge_file
  | folder
  | link_to_a_copy
  | link_to_nothing

// A save whose last sync fails has already replaced the file.
type DiskState = working | full | first_sync_fails | last_sync_fails

fn leave(leftover: Leftover, own: [u8], tries: [List<u8>]) {
  unlink("year")
  match leftover {
    :nothing => {}
    :same_bytes => write_file("year", own)
    :bytes_of_a_try(ago) => write_file("year", tries[tries.size - 1 - ago % tries.size])
    :other_bytes(contents) => write_file("year", contents)
    :huge_file => write_file("year", List.filled(max_bytes + 1, u8(0)))
    :folder => main_host().run_function(() => io.make_folders("year") catch e { panic("{e}") })
    :link_to_a_copy => {
      write_file("copy", own)
      make_link("copy", "year")
    }
    :link_to_nothing => make_link("nowhere", "year")
  }
}

fn kind_at(path: Path) -> system.FileKind? {
  main_host()
    .run_function(() => (file_details.metadata(path, follow: false) catch e { panic("{e}") })?.kind)
}

type Rounds = List<(Leftover?, DiskState)> where it.size <= 12

test "a save replaces only what its own game last wrote, and says why if it fails" (rounds: Rounds)
    with scenarios {
  set_time_limit(120s)
  on_a_machine(() => {
    game = start()
    press(game, "b", "A→B 17:06")
    var twin = Game(1)
    _ = twin.press("b")
    var own = logbook.encode(twin.app.logbook()), tries: List<List<u8>> = [own]
    for round, (leftover, disk_state) in rounds {
      if leftover is some(thing) { leave(thing, own, tries) }
      (kind, before) = (kind_at("year"), main_host().edit_disk(disk => copy disk.files))
      fault: DiskFault = match disk_state {
        :working => :ok
        :full => :full
        :first_sync_fails => :error_after(0)
        :last_sync_fails => :error_after(1)
      }

      set_disk_fault(fault, optional: true, checks_next_run: false)
      press(game, "+", "waits {5 * (round + 1)} min")
      set_disk_fault(:ok)
      _ = twin.press("+")
      latest = logbook.encode(twin.app.logbook())
      tries.push(latest)

      if kind is not none and (kind != :file or before["year"] != own) {
        expect main_host().edit_disk(disk => disk.files == before) and kind_at("year") == kind
        expect screen(game).contains(left_alone)
      } else if disk_state is :working {
        expect read_file_bytes("year") == latest and not screen(game).contains("Not saved")
        own = latest
      } else {
        expect screen(game).contains("Not saved: the logbook can't be written.")
        expect (read_file_bytes("year") == latest) == (disk_state is :last_sync_fails)
        if disk_state is :last_sync_fails { own = latest }
      }
    }
  })
}

test "two games that have no lock never both save over the same logbook" with scenarios {
  has_logbook = each(false, true)
  on_a_machine(() => {
    if has_logbook { write_file("year", logbook.encode(Logbook {})) }
    first = start()
    remove_file("year.lock")
    second = start()
    simulate(only: [], () => {
      sim.set_max_delay(10ms)  // `press` waits for only a second.
      first.type_text("b")
      second.type_text("e")
      press(first, "", "A→B 17:06")
      press(second, "", "A→E 17:07")
    })

    kept = Game.load(read_file_bytes("year") else []) catch e { panic("{e.message}") }
    first_won = kept.app.desk.plan().pelican.legs[0].to == :bellerive
    expect screen(first).contains(left_alone) != first_won
    expect screen(second).contains(left_alone) == first_won
  })
}

test "whatever fails during a save, the next game has all that was shown as saved" with scenarios {
  set_time_limit(120s)
  var twin = Game(1), steps = List<(Text, Text, Logbook)>()
  for key in ["b", "1", "\r", "\r", "s", "n"] {
    shown = twin.press(key)
    steps.push((key, shown, twin.app.logbook()))
  }

  on_a_machine(() => {
    game = start()

    // Until a change has been shown with no warning, it may or may not be kept.
    var possible: List<List<u8>?> = [none]
    simulate(
      () => for (key, shown, book) in steps {
        game.type_text(key)
        has_stopped = game.wait_for_exit(50ms) is not none
        expect not screen(game).contains(left_alone)  // Nothing else touches the logbook.
        if screen(game) == shown { possible.clear() }
        possible.push(logbook.encode(book))

        // A simulated panic drops the key, so the later steps would no longer apply.
        if has_stopped or (screen(game) != shown and not screen(game).contains("Not saved")) {
          break
        }
      }
    )

    power_loss()
    quit(start())
    expect possible.has(read_file_bytes("year"))
  })
}

test "a logbook too large to open is never saved"
    with Fs, Disk, FileInfo, FileControl = FakeDisk.new() {
  var huge = Logbook {}
  legs: List<Leg> = [Leg { to: :galleon, riders: List.filled(max_bytes, Size(0)) }]
  huge.pages[1] = Page { plan: Plan { pelican: Route { legs } } }
  file = open("year")
  with Storage = file {
    expect Storage.save(Logbook { open_day: 2 }) is :saved and Storage.save(huge) is :failed
  }

  expect file.read() == Logbook { open_day: 2 }
}
