// What is known about a picture that the tool has replaced.
import json { Json }
import ./decisions { Verdict }
import ./pictures { Sight }

pub data Replacement {
  verdict: Verdict,            // the one that its yes had
  has_original: Bool = false,  // whether a copy is kept
  left: Sight? = none,         // how the pass left the file, if it could note that
}

pub type Event =
  | expected(Replacement, tool_process: Int?)  // its yes is about to be typed, to this process
  | replaced(Replacement)
  | not_replaced  // it got no yes after all, or the pass left it as it was
  | put_back

// Something that has happened to the picture at `path`.
pub data Note { path: Text, event: Event }

pub Note is Json { is_saved = true }
