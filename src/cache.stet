// Keeps each page between runs, with what it takes to ask the site whether it has changed.
import codec
import io
import json { Json }
import sha256
import ./site { Page }

pub type Cache { folder: Path }

pub fn open(take folder: Path) -> Cache {
  io.make_folders(folder)
  Cache { folder }
}

// A copy that's damaged or can't be read is just fetched again.
pub fn Cache.load(self, address: Str) -> Page? {
  contents = io.read_text(@file_for(address)) catch _ { return none }
  json.try_decode<Page>(contents)
}

pub fn Cache.save(self, address: Str, page: Page) { io.save(@file_for(address), json.encode(page)) }

fn Cache.file_for(self, address: Str) -> Path {
  "{@folder}/{codec.hex(sha256.sha256(address))}.json"
}
