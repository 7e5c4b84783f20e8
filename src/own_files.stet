// Where this program keeps its files. `folder` is always the review's, which may hold the owner's
// files too, so the names are ones that she wouldn't use.
import codec
import sha256

pub fn review(folder: Path) -> Path { "{folder}/review.json" }
pub fn notes(folder: Path) -> Path { "{folder}/seefirst-notes.jsonl" }
pub fn originals(folder: Path) -> Path { "{folder}/seefirst-originals" }

// The copy of the picture at `path`.
pub fn original(folder: Path, path: Str) -> Path { "{originals(folder)}/{key(path)}" }

fn key(text: Str) -> Text { codec.hex(sha256.sha256(text)) }
