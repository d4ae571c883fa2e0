// Tells what this game left in its logbook's file from what something else put there.

// This is kept apart from the App, which a panic takes back to before its save.
pub shared port OwnBytes = KnownContents { keep, begin_write, settle_doubt, may_replace }

default OwnBytes = KnownContents {}

pub type KnownContents {
  // What this game last read or wrote.
  last: List<u8>? = none,
  // What a save began to write. One that fails may or may not have replaced the file.
  in_doubt: List<u8>? = none,
}

// The game has just read or written these bytes.
pub fn KnownContents.keep(edit self, contents: [u8]) { self = KnownContents { last: contents } }

pub fn KnownContents.begin_write(edit self, contents: [u8]) { @in_doubt = contents }

// Decides whether a failed save replaced the file. Here and below, `found` is what the file holds
// now, or none if it's missing.
pub fn KnownContents.settle_doubt(edit self, found: List<u8>?) {
  if @in_doubt.take() is some(tried) and found == tried { @last = tried }
}

pub fn KnownContents.may_replace(self, found: List<u8>?) -> Bool { found is none or found == @last }
