// The logbook's file, which only one running game has at a time.
import file_changes { Snapshot }
import file_details
import io
import ./logbook { Logbook, Refusal, Storage }
import ./own_bytes { OwnBytes }

// Other games are kept out until this is dropped, or the game is killed.
pub type LogbookFile { path: Path, _lock: io.Lock }

// A game that has just been killed may not have let go of the lock yet.
const time_to_let_go = 250ms

// A full year takes under 100 KB. With no bound, an altered logbook could use up the memory.
const max_bytes = 8_000_000

// main.stet claims that only the logbook's name is ever resolved.
pub spec fn is_the_logbook(path: Path) -> Bool {
  any file_details.resolve_link(_) returned book { path.bytes == book.bytes }
}

pub fn open(named: Path) -> LogbookFile {
  claim if succeeds { is_the_logbook(result.path) }

  // A link and the file that it leads to have to share a lock.
  path = file_details.resolve_link(named)

  // This comes first, so that a lock isn't left beside something else that was named by mistake.
  if open_if_there(path) is some(file)
      and file.read_exact(0, logbook.heading.size) != logbook.heading.bytes {
    fail Refusal.not_a_logbook
  }

  // Each save replaces the logbook's own file, so a lock on that wouldn't last.
  lock = io.lock("{path}.lock", time_to_let_go) catch e {
    if e.reason is :busy { fail Refusal.in_use }
    if e.reason is :missing { fail Refusal.no_folder }
    fail e
  }

  LogbookFile { path, _lock: lock }
}

fn open_if_there(path: Path) -> io.File? {
  file_details.open_regular_file(path) catch io.Error { reason: :missing, .. } { none }
}

// A missing file is a fresh year.
pub fn LogbookFile.read(self) -> Logbook {
  file = open_if_there(@path) else return Logbook {}
  contents = file.read_all(max_bytes)
  OwnBytes.keep(contents)
  logbook.decode(contents)
}

// What's at the logbook's name now. Fails with `changed` if it's nothing that a save could have
// left.
fn LogbookFile.take_snapshot(self) -> Snapshot {
  claim before file_details.metadata(path, _) { path.bytes == @path.bytes }
  claim before file_changes.snapshot(path, _) { path.bytes == @path.bytes }

  // `open` resolved the name, so a link there now is someone else's, wherever it leads.
  if file_details.metadata(@path, follow: false) is some(entry)
      and (entry.kind != :file or entry.size > max_bytes) {
    fail io.error(@path, :changed)
  }

  file_changes.snapshot(@path, max_bytes)
}

// Fails with `changed` unless the name is free, or has just what this game last read or wrote.
fn LogbookFile.write(self, contents: [u8]) {
  claim before Snapshot.replace_if_unchanged(found, path, _, _) {
    path.bytes == @path.bytes and last OwnBytes.may_replace(found.bytes) returned true
  }

  found = @take_snapshot()
  OwnBytes.settle_doubt(found.bytes)
  if not OwnBytes.may_replace(found.bytes) { fail io.error(@path, :changed) }

  OwnBytes.begin_write(contents)
  found.replace_if_unchanged(@path, contents) catch e {
    // Find out now whether it wrote, so that a later change isn't taken for this save's. If this
    // look fails too, the next save settles it.
    OwnBytes.settle_doubt(@take_snapshot().bytes) catch _ {}
    fail e
  }

  OwnBytes.keep(contents)
}

pub LogbookFile is Storage {
  fn save(self, book: Logbook) -> Storage.save {
    claim if result is :saved { Snapshot.replace_if_unchanged returned _ }

    contents = logbook.encode(book)
    if contents.size > max_bytes { return :failed }  // The next game would refuse it.

    // A signal mustn't cancel the save of a change that's about to be shown.
    as_cleanup(() => @write(contents)) catch e {
      return if e.reason is :changed { :changed } else { :failed }
    }

    :saved
  }
}
