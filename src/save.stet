// Keeps the game in a folder.
import bytes
import crc
import io
import ./game { Game }

pub const file_name = "forest.save"

pub type Damaged {}

// A checksum comes first, since a changed byte would often still read as some other game.
fn encode(game: Game) -> List<u8> {
  body = bytes.encode(game)
  concat([crc.crc32(0, body).be_bytes(), body])
}

fn decode(contents: [u8]) -> Game? {
  checksum = try contents.be32(0)
  if checksum != crc.crc32(0, contents[4..]) { return none }
  bytes.try_decode<Game>(contents[4..])
}

// Every game reads back as it was written.
pub proof fn reads_back(game: Game) { claim bytes.is_copy(decode(encode(game)), game) }

// Returns none if nothing has been saved there.
pub fn load(folder: io.Folder) -> Game? {
  claim never uses files except [files.read]

  // A save that can't be read is never taken for a missing one, which a new game would replace.
  claim if succeeds {
    if result is some(game) {
      any io.Folder.read(_, _, _) returned contents {
        decode(contents) is some(read) and identical(read, game)
      }
    } else {
      io.Folder.read failed io.Error { reason: :missing, .. }
    }
  }

  contents = folder.read(file_name) catch io.Error { reason: :missing, .. } { return none }
  decode(contents) else fail Damaged {}
}

// Fails unless the folder holds a game that can be read.
pub fn verify(folder: io.Folder) {
  claim never uses files except [files.read]
  claim succeeds == any io.Folder.read(_, _, _) returned contents { decode(contents) is not none }

  if decode(folder.read(file_name)) is none { fail Damaged {} }
}

pub fn store(folder: io.Folder, game: Game) {
  // The file is replaced in one durable step, or not at all.
  claim never uses files except [io.Folder.save]
  claim before io.Folder.save(_, _, contents, _, durable) { durable and contents == encode(game) }
  claim if succeeds { io.Folder.save returned _ }

  folder.save(file_name, encode(game))
}
