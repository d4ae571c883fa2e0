// island-hopper
//
// Runs the game on the terminal until the player quits.
import cli
import file_changes { Snapshot }
import file_details
import io
import screen_io { ScreenIo }
import settings
import terminal
import extra/term_ui as ui
import ./app { App }
import ./calendar { DayNumber }
import ./logbook { Refusal, Storage }
import ./pass
import ./storage

// Dispatch two small planes, and get everyone home before sunset.
data Options {
  day: DayNumber?,     // the day to start on, from 1 to 365, in place of the one last open
  logbook: cli.File?,  // where to keep the year, in place of ~/.island-hopper
}

Options is cli.Cli { day as "--day N", logbook as "--logbook FILE" }

// How long the program has to finish after a signal such as SIGTERM.
const time_to_stop = 5s

// Takes over the terminal, runs the game until it ends, and then puts the terminal back.
fn run_on_screen(edit app: App) -> ui.Ending {
  (ending, received) = terminal.full_screen(time_to_stop, screen => with ScreenIo = screen.io() {
    ui.run(edit app, (edit current, edit provider) => with ui.View = edit provider {
      pass.run(edit current)
    })
  })

  // If a signal stopped the program, it exits by that signal once main has returned.
  if received is some(signal) { Signals.exit_with_signal(signal) }
  ending
}

// Returns the exit code, or fails if the logbook can't be used.
fn play(path: Path, day: DayNumber?) -> u8 {
  file = storage.open(path)
  var app = App.restore(file.read())
  if day is some(number) { app.open_day(number) }
  ending = with Storage = file { run_on_screen(edit app) } catch e {
    return io.report(1, "island-hopper: can't use the terminal: {e}")
  }

  match ending {
    :quit => 0
    :interrupted => 130  // as a shell reports Ctrl-C
  }
}

pub fn main() -> u8 {
  options = cli.read<Options>("island-hopper") catch e { return cli.report(e) }
  path = options.logbook?.path()
    else settings.path("HOME/.island-hopper")
    else return io.report(1, "island-hopper: there's no home folder, so name a file with --logbook")

  play(path, options.day) catch e {
    match e {
      Refusal(refusal) =>
        io.report(1, "island-hopper: can't use the logbook {path}: {refusal.message}")
      io.Error(failure) => io.report(1, "island-hopper: can't use the logbook {failure}")
    }
  }
}

// package.stet can't limit the game to its logbook and the lock, so the rules below do. No file is
// removed or written in place, so a save that's cut short can't damage one.
claim never uses files except [
  file_details.resolve_link,
  file_details.open_regular_file,
  io.File.read_exact,
  io.File.read_all,
  file_details.metadata,
  file_changes.snapshot,
  Snapshot.replace_if_unchanged,
  io.lock,
]

// The logbook is the file that the player named, or else the one in her home folder.
claim before file_details.resolve_link(named) {
  any cli.read<Options>(_, _, _, _, _) returned options {
    if options.logbook is some(file) {
      named.bytes == file.path().bytes
    } else {
      is_the_usual_logbook(named)
    }
  }
}

spec fn is_the_usual_logbook(path: Path) -> Bool {
  any settings.path(name) returned found {
    name == "HOME/.island-hopper" and found is some(usual) and path.bytes == usual.bytes
  }
}

claim before file_details.open_regular_file(path) { storage.is_the_logbook(path) }

claim before io.lock(path, _, _) {
  any file_details.resolve_link(_) returned book { path.bytes == lock_for(book).bytes }
}

// This is only for the claim, which can't write out a Path itself.
fn lock_for(book: Path) -> Path { "{book}.lock" }

// These methods' own claims say which file they use, and what a save may replace.
claim never uses file_details.metadata except [storage.LogbookFile.take_snapshot]
claim never uses file_changes.snapshot except [storage.LogbookFile.take_snapshot]
claim never uses Snapshot.replace_if_unchanged except [storage.LogbookFile.write]

// Only a save calls them.
claim never uses storage.LogbookFile.take_snapshot except [storage.LogbookFile.save]
claim never uses storage.LogbookFile.write except [storage.LogbookFile.save]
