// Keeps a batch in the file that --record names.
import bytes { Bytes }
import crc
import io
import tasks
import ./batch { is_batch_of }
import ./checkpoint { Checkpoint }
import ./recipe { Name, Recipe }

// The file has a CRC-32 of this, and then its bytes.
data Contents { recipe_name: Name, checkpoint: Checkpoint }

Contents is Bytes { is_saved = true }

fn encode(contents: Contents) -> List<u8> {
  body = bytes.encode(contents)
  concat([crc.crc32(0, body).be_bytes(), body])
}

fn decode(file: [u8]) -> Contents? {
  checksum = try file.be32(0)
  if checksum != crc.crc32(0, file[4..]) { return none }
  bytes.try_decode<Contents>(file[4..])
}

pub proof fn what_is_written_reads_back(recipe_name: Name, latest: Checkpoint) {
  claim decode(encode(Contents { recipe_name, checkpoint: latest }))
    == Contents { recipe_name, checkpoint: latest }
}

pub type Recorder {
  pub readonly path: Path?,  // without one, nothing is saved
  recipe_name: Name,
  found: List<u8>?,  // what the file held when this run began
  pub readonly has_saved: Bool = false,
}

// Why a file can't be used for this batch.
pub type Problem =
  | unnamed
  | exists
  | unreadable(io.Error)
  | damaged
  | other_recipe
  | smaller_container(saved_mg: Int)

pub fn for_new_batch(path: Path?, wanted: Recipe) -> Recorder {
  // A name that can't be looked up is reported by the first save, which replaces nothing.
  if path is some(file) and (io.exists(file) catch _ { false }) { fail Problem.exists }
  Recorder { path, recipe_name: wanted.name, found: none }
}

// Reads the batch that was saved for this recipe, and gives it the recipe's container.
pub fn load(path: Path, wanted: Recipe) -> (Recorder, Checkpoint) {
  claim if succeeds {
    is_batch_of(result.1.batch, wanted) and not result.0.has_saved
  }

  found = io.read(path) catch e { fail Problem.unreadable(e) }
  Contents { recipe_name, checkpoint: saved } = decode(found) else fail Problem.damaged
  ingredients = saved.batch.portions.map(portion => portion.ingredient)
  if recipe_name != wanted.name or ingredients != wanted.ingredients { fail Problem.other_recipe }
  if wanted.container_mg < saved.batch.container_mg {
    fail Problem.smaller_container(saved.batch.container_mg)
  }

  (Recorder { path, recipe_name, found }, saved.with_container(wanted.container_mg))
}

// Once this returns, the checkpoint outlasts a kill or a power cut. It works after Ctrl-C too.
pub fn Recorder.save(edit self, latest: Checkpoint) {
  claim @has_saved == (succeeds or old @has_saved) and identical(@path, old @path)
  claim if succeeds and @path is some(path) {
    last encode(contents) returned file
      and identical(contents.checkpoint, latest)
      and (any io.save(to, written, is_durable) returned _ {
        to == path and written == file and is_durable
      } or any io.save_new(to, written, _) returned _ { to == path and written == file })
  }

  if @path is some(path) {
    file = encode(Contents { recipe_name: @recipe_name, checkpoint: latest })
    tasks.uncanceled(forever, () => {
      if @has_saved { io.save(path, file) } else { save_first(path, file, @found) }
    })
  }

  @has_saved = true
}

// A run whose first save fails has to leave the file as it was. A save may fail with the new file
// already in place, so that's undone. If the disk refuses that too, the failure says so.
fn save_first(path: Path, file: [u8], found: [u8]?) {
  {
    if found is none { io.save_new(path, file) } else { io.save(path, file) }
  } catch e {
    if e.reason is :exists { fail e }  // It's another run's, even if it has the same bytes.
    undo(path, file, found) catch _ { fail io.Error { ..e, may_be_partly_done: true } }
    fail e
  }
}

fn undo(path: Path, written: [u8], found: [u8]?) {
  held = io.read(path) catch io.Error { reason: :missing | :not_folder | :denied | :invalid, .. } {
    return
  }

  if held != written { return }
  if found is some(earlier) { io.save(path, earlier) } else { io.remove(path) }
}
