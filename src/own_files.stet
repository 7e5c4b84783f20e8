// Where this program keeps its files. `folder` is always the review's.

pub fn review(folder: Path) -> Path { "{folder}/review.json" }
pub fn notes(folder: Path) -> Path { "{folder}/seefirst-notes.jsonl" }
