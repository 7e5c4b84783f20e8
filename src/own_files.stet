// Where this program keeps its files. `folder` is always the review's, which may hold the owner's
// files too, so the names are ones that she wouldn't use.
import codec
import file_details
import io
import sha256
import ./disk
import ./names

const review_name = "review.json"
const notes_name = "seefirst-notes.jsonl"
const originals_name = "seefirst-originals"
const shelf_prefix = "seefirst-undo-"
const draft_prefix = ".seefirst-undo-"

// How every saved review begins.
const review_start = `{"tool":{"command":[`

pub fn locked(folder: Path) -> Path { "{folder}/" }
pub fn review(folder: Path) -> Path { "{folder}/{review_name}" }
pub fn notes(folder: Path) -> Path { "{folder}/{notes_name}" }
pub fn originals(folder: Path) -> Path { "{folder}/{originals_name}" }
pub fn undone(folder: Path) -> Path { "{folder}/undone" }

// The copy of the picture at `path`.
pub fn original(folder: Path, path: Str) -> Path { "{originals(folder)}/{key(path)}" }

// Whether `path` is the review's folder, or one of the names in it that any command may write.
pub spec fn is_in_review(path: Path, folder: Path) -> Bool {
  path == folder
    or path == locked(folder)
    or path == review(folder)
    or path == notes(folder)
    or path == originals(folder)
    or original(folder, _) returned path
}

// Names a new shelf, which is the folder for the exports that one `undo` takes out.
pub fn unused_shelf(folder: Path) -> Path {
  var number = 1
  loop {
    shelf: Path = "{undone(folder)}/{shelf_prefix}{number}"

    // If it can't be looked at, each picture that needs it reports why.
    if not (io.exists(shelf) catch _ { false }) { return shelf }
    number += 1
  }
}

// The copy of an export that's on its way to a shelf.
pub fn unshelved(folder: Path) -> Path { "{originals(folder)}/export" }

// Where an original is written before it takes its place at `path`. Fails if that folder has gone.
pub fn draft(folder: Path, path: Str) -> Path {
  beside = disk.to_path(io.real_path(disk.to_path(names.parent(path))))
  "{beside}/{draft_prefix}{key(io.real_path(folder) + path).first_bytes(16)}"
}

// Whether this name in the folder `parent` is one of these files or folders, of whichever review.
pub fn is_own(parent: Path, name: Str) -> Bool {
  name == notes_name
    or name == originals_name
    or name.starts_with(draft_prefix)
    or (name.strip_prefix(shelf_prefix) is some(number) and number.to_u64() is not none)
    or (name == review_name and has_review(parent))
}

// A file that can't be read counts as hers, which can only cause a no.
fn has_review(folder: Path) -> Bool {
  start = file_details.open_regular_file(review(folder)).read_exact(0, review_start.size) catch _ {
    none
  }

  start == review_start.bytes
}

fn key(text: Str) -> Text { codec.hex(sha256.sha256(text)) }
