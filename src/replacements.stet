// What is known about a picture that the tool has replaced.
import ./decisions { Verdict }

pub data Replacement {
  verdict: Verdict,  // the one that its yes had
}
