// These tests run whole games on a simulated machine, which has a disk.
import extra/tui
import server/scenarios {
  CommandResult, HostProcess, becomes_true, main_host, read_file_bytes, run_command, start_command,
  write_file,
}
import ./desk { Best, Page }
import ./main
import ./plan { Plan }

fn screen(game: HostProcess) -> Text {
  var pane = tui.Pane.new(80, 24, 0)
  _ = pane.push(game.terminal_output().bytes)
  pane.frame(0).text()
}

// Types the keys, and waits for the screen to show the text.
fn press(game: HostProcess, keys: Str, expected: Str) {
  game.type_text(keys)
  _ = becomes_true(1s, () => screen(game).contains(expected))
  expect screen(game).contains(expected)
}

fn start(arguments: Str = "--logbook year") -> HostProcess {
  game = start_command(arguments, has_terminal: true)
  press(game, "", "Travelers")
  game
}

fn quit(game: HostProcess) {
  game.type_text("q")
  expect game.wait_for_exit(1s) == 0
}

fn expect_refusal(arguments: Str, reason: Str) {
  CommandResult { exit_code, stdout, stderr } = run_command(arguments)
  expect exit_code == 1 and stdout == "" and stderr.lines().size == 1
  expect stderr.starts_with("island-hopper: ") and stderr.contains(reason)
}

test "the logbook is the file that's named, or else the one in the home folder" with scenarios {
  scenarios.run(main.main, autostart: false, settings: ["HOME=/home/ann"], () => {
    write_file("/home/ann/.island-hopper", logbook.encode(Logbook { open_day: 2 }))
    write_file("year", logbook.encode(Logbook { open_day: 3 }))
    for (arguments, number) in [
      ("", 2),
      ("--logbook year", 3),
      ("--logbook new", 1),
      ("--day 1", 1),
    ] {
      game = start(arguments)
      expect screen(game).contains("Day {number}:")
      quit(game)
    }
  })
}

test "a file that's damaged or isn't a logbook is refused, and left as it was" with scenarios {
  scenarios.run(main.main, autostart: false, () => {
    fresh = logbook.encode(Logbook {})
    var forged = Logbook {}
    forged.pages[200] = Page { best: Best { points: 65, plan: Plan {} } }
    cases: List<(List<u8>, Text)> = [
      ("hello".bytes, "it isn't a logbook"),
      ([], "it isn't a logbook"),
      (fresh[..fresh.size - 1], "it's damaged"),
      (logbook.encode(forged), "it's damaged"),
    ]
    for (contents, reason) in cases {
      write_file("year", contents)
      expect_refusal("--logbook year --day 2", reason)
      expect read_file_bytes("year") == contents
    }
  })
}

test "a logbook that can't be read or has nowhere to go is refused" with scenarios {
  scenarios.run(main.main, autostart: false, files: [("papers/year", "hello")], () => {
    expect_refusal("", "there's no home folder")
    expect_refusal("--logbook nowhere/year", "its folder is missing")
    expect_refusal("--logbook papers", "it's a folder")
    expect_refusal("--logbook papers/year", "it isn't a logbook")
    main_host().edit_disk(disk => disk.denied.push("papers/year"))
    expect_refusal("--logbook papers/year", "access is denied")
    expect main_host().edit_disk(disk => disk.files.keys()) == ["papers/year"]
  })
}

test "a second game is kept out, by any name, until the first is killed" with scenarios {
  scenarios.run(main.main, autostart: false, () => {
    main_host()
      .run_function(() => file_details.make_symlink("year", "link") catch e { panic("{e}") })
    first = start()
    for name in ["year", "./year", "link"] {
      expect_refusal("--logbook {name}", "another game is using it")
    }

    quit(start("--logbook another"))
    first.signal(:kill)
    quit(start())
  })
}

test "of games that start together, just one gets the logbook" with scenarios {
  scenarios.run(main.main, autostart: false, () => simulate(only: [], () => {
    games = List.filled_by(3, _ => start_command("--logbook year", has_terminal: true))
    endings = games.map(game => game.wait_for_exit(5s))
    expect endings.count(code => code is none) == 1 and endings.count(code => code == 1) == 2
  }))
}
