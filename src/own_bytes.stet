// Tells what this game left in its logbook's file from what something else put there.

// This is kept apart from the App, which a panic takes back to before its save.
pub shared port OwnBytes = Memory { keep, try_writing, may_replace }

default OwnBytes = Memory {}

pub type Memory {
  // What this game last read or wrote.
  last: List<u8>? = none,
  // A save can fail after it has replaced the file, so the next look at the file has to decide.
  in_doubt: List<u8>? = none,
}

// The game has just read or written these bytes.
pub fn Memory.keep(edit self, contents: [u8]) { self = Memory { last: contents } }

pub fn Memory.try_writing(edit self, contents: [u8]) { @in_doubt = contents }

// `found` is what the file holds now, or none if it's missing.
pub fn Memory.may_replace(edit self, found: List<u8>?) -> Bool {
  if @in_doubt.take() is some(tried) and found == tried { @last = tried }
  found is none or found == @last
}
