// Where this program keeps its files. `folder` is always the review's, which may hold the owner's
// files too, so the names are ones that she wouldn't use.
import codec
import file_details
import sha256

const review_name = "review.json"
const notes_name = "seefirst-notes.jsonl"
const originals_name = "seefirst-originals"

// How every saved review begins.
const review_start = `{"tool":{"command":[`

pub fn review(folder: Path) -> Path { "{folder}/{review_name}" }
pub fn notes(folder: Path) -> Path { "{folder}/{notes_name}" }
pub fn originals(folder: Path) -> Path { "{folder}/{originals_name}" }

// The copy of the picture at `path`.
pub fn original(folder: Path, path: Str) -> Path { "{originals(folder)}/{key(path)}" }

// Whether this name in the folder `parent` is one of these files or folders, of whichever review.
pub fn is_own(parent: Path, name: Str) -> Bool {
  name == notes_name or name == originals_name or (name == review_name and has_review(parent))
}

// A file that can't be read counts as hers, which can only cause a no.
fn has_review(folder: Path) -> Bool {
  start = file_details.open_regular_file(review(folder)).read_exact(0, review_start.size) catch _ {
    none
  }

  start == review_start.bytes
}

fn key(text: Str) -> Text { codec.hex(sha256.sha256(text)) }
