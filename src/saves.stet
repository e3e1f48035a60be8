// The care of a save file: a sitting resumes from it, and saves only over what it knows to be its
// own. The file's form is in save_format.stet.
import io
import system
import ./game { Game }
import ./plains { Plain }
import ./save_format

// All that a sitting knows of its file.
pub type SaveFile {
  path: Path,
  // What this sitting last read from the file or wrote to it. There are several only if there's no
  // telling whether a failed write took effect.
  own: List<List<u8>> = [],
  // The latest save failed or was refused, so the file may lack some nights or undos.
  pub readonly is_behind: Bool = false,
}

// The file's season is on another plain than the one that was asked for.
pub data OtherPlain { saved: Plain }

pub fn SaveFile.new(path: Path) -> SaveFile { SaveFile { path } }

// Returns none if there's no such file.
pub fn SaveFile.load(edit self, plain: Plain?) -> Game? {
  claim if succeeds and result is none { io.stat returned none }
  claim if succeeds and result is not none { not @is_behind }
  claim if succeeds and result is some(game) {
    last save_format.read returned saved
      and saved == game
      and (plain is none or plain == game.plain)
  }

  held = try contents(@path)
  game = save_format.read(held)
  if plain is some(asked) and asked != game.plain { fail OtherPlain { saved: game.plain } }
  @own = [held]
  @is_behind = false
  game
}

// Fails with `changed` if someone else has written the file.
pub fn SaveFile.save(edit self, game: Game) {
  claim @is_behind == fails
  claim if succeeds {
    last io.save(_, written) returned _ and written == save_format.write(game).bytes
  }

  @is_behind = true
  text = save_format.write(game).into_bytes()
  if find_held(@path, @own) is some(held) { @own = [held] }
  io.save(@path, text) catch e {
    @recall_failed_write(text)
    fail e
  }

  @own = [text]
  @is_behind = false
}

// A write can fail after its file is in place. This looks at once, since later on the same text
// could be another game's.
fn SaveFile.recall_failed_write(edit self, text: List<u8>) {
  found = find_held(@path, [text]) catch e {
    if e.reason != :changed { @own.push(text) }
    return
  }

  if found is not none { @own = [text] }
}

// Returns none if there's no such file.
fn contents(path: Path, max_bytes: Int = system.no_limit) -> List<u8>? {
  found = try io.stat(path)
  if found.kind == :folder { fail io.error(path, :is_folder) }

  // A pipe or a device can't keep a season, and reading one might never end.
  if found.kind != :file { fail io.error(path, :not_file) }
  io.read(path, max_bytes)
}

// Returns the one that the file holds, or none if it's gone. Anything else fails with `changed`.
fn find_held(path: Path, expected: [List<u8>]) -> List<u8>? {
  longest = expected.map(text => text.size).max() else 0
  found = contents(path, longest) catch io.Error { reason: :too_large, .. } {
    fail io.error(path, :changed)
  }

  if found is some(held) and not expected.has(held) { fail io.error(path, :changed) }
  found
}

// This sitting resumed from these bytes, or tried to write them.
pub spec fn is_own(held: [u8]) -> Bool {
  save_format.read(held) returned _ or io.save(data: held) called
}

// Nobody else's text has come to count as this sitting's.
pub spec fn has_gained_only_own(before: SaveFile?, now: SaveFile?) -> Bool {
  if now is some(kept) {
    before is some(earlier) and every text in kept.own { earlier.own.has(text) or is_own(text) }
  }
}
