// Keeps a game in the file that the player named.
import bytes
import crc
import error
import io
import ./game { Game }

const magic = "Room on Your Shoulders\n"

fn encode(current: Game) -> List<u8> {
  body = bytes.encode(current)
  concat([magic, crc.crc32(0, body).be_bytes(), body])
}

// The checksum is what vouches for the ids inside: only this program writes a matching one.
fn decode(contents: [u8]) -> Game? {
  rest = try contents.strip_prefix(magic)
  checksum = try rest.be32(0)
  if checksum == crc.crc32(0, rest[4..]) { bytes.try_decode<Game>(rest[4..]) } else { none }
}

pub type SaveFile {
  path: Path,
  contents: List<u8>?,  // what this run last read or wrote, and none if there was no file
}

pub fn SaveFile.open(path: Path) -> SaveFile {
  contents = io.read(path) catch io.Error { reason: :missing, .. } {
    return SaveFile { path, contents: none }
  }

  SaveFile { path, contents }
}

// The saved game, or none if the file doesn't exist yet.
pub fn SaveFile.game(self) -> Game? {
  decode(try @contents) else fail error.other("that file isn't a saved game, or it's damaged")
}

// It refuses to write over what another run has saved since.
pub fn SaveFile.keep(edit self, current: Game) {
  encoded = encode(current)
  io.update(@path, found => {
    if found is some(other) and @contents != other {
      fail error.other("another game has been saved in that file, so this one stops here")
    }

    copy encoded
  })

  @contents = encoded
}
