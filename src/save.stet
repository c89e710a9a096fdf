// Keeps the game in a folder.
import bytes
import crc
import io
import ./game { Game }

pub type Damaged {}

// A checksum comes first, since a changed byte would often still read as some other game.
fn encode(game: Game) -> List<u8> {
  body = bytes.encode(game)
  concat([crc.crc32(0, body).be_bytes(), body])
}

fn decode(contents: [u8]) -> Game? {
  checksum = try contents.be32(0)
  if checksum != crc.crc32(0, contents[4..]) { return none }
  bytes.try_decode<Game>(contents[4..])
}

// Returns none if nothing has been saved there.
pub fn load(folder: Path) -> Game? {
  contents = io.read("{folder}/forest.save") catch io.Error { reason: :missing, .. } { return none }
  decode(contents) else fail Damaged {}
}

pub fn store(folder: Path, game: Game) { io.save("{folder}/forest.save", encode(game)) }
