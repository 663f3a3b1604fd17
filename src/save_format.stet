// A saved game as bytes: a line that says what it is, the game, and a checksum of both.
import bytes
import crc
import ./app { App, Saved }

pub const heading = "Gather the Robots, saved game\n"
const checksum_size = 4

pub table Problem  | reason: LogLine {
  not_a_saved_game | "it isn't a saved game"
  damaged          | "it's damaged"
}

pub fn encode(state: App) -> List<u8> {
  var contents = concat([heading, bytes.encode(state.saved())])
  contents.put_le32(crc.crc32(0, contents))
  contents
}

pub fn decode(contents: [u8]) -> App {
  if not contents.starts_with(heading) { fail Problem.not_a_saved_game }

  end = contents.size - checksum_size
  if end < heading.size or contents.le32(end) != crc.crc32(0, contents[..end]) {
    fail Problem.damaged
  }

  saved = bytes.try_decode<Saved>(contents[heading.size..end]) else fail Problem.damaged
  App.resume(saved) else fail Problem.damaged
}
