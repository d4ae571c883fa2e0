// What's kept from one run of the game to the next, and how it's written as bytes.
import bytes { Bytes }
import crc
import ./calendar { DayNumber }
import ./desk { Page }

// A day that's untouched has no page.
pub data Logbook { open_day: DayNumber = 1, pages: Map<DayNumber, Page> = Map() }

pub Logbook is Bytes { is_saved = true }

pub fn Logbook.page_for(self, number: DayNumber) -> Page { @pages.get(number) else Page {} }

pub port Storage {
  // `changed` means that something else has changed the logbook, and that it was left alone.
  save(book: Logbook) keeps within forever -> saved | changed | failed
}

// Why the game won't start on a logbook.
pub table Refusal | message: LogLine {
  not_a_logbook   | "it isn't a logbook"
  damaged         | "it's damaged"
  no_folder       | "its folder is missing"
  in_use          | "another game is using it"
}

// A logbook's file has this, then a checksum of the rest, and then the Logbook.
pub const heading = "Island Hopper Day logbook\n"

const checksum_bytes = 4

pub fn encode(book: Logbook) -> List<u8> {
  body = bytes.encode(book)
  concat([heading, crc.crc32(0, body).be_bytes(), body])
}

// Whether the pages make sense for their days is left to `App.restore`.
pub fn decode(contents: [u8]) -> Logbook {
  rest = contents.strip_prefix(heading) else fail Refusal.not_a_logbook
  checksum = rest.be32(0) else fail Refusal.damaged
  body = rest[checksum_bytes..]
  if crc.crc32(0, body) != checksum { fail Refusal.damaged }
  bytes.try_decode<Logbook>(body) else fail Refusal.damaged
}

claim every book: Logbook { decode(encode(book)) == book }
