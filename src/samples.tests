// Values that several modules' tests share.
import system { FileTime }
import ./fake_tool
import ./pictures { Fingerprint, Picture, Stamp }
import ./reviews { Review }
import ./series

pub fn fingerprint(size: Int = 1000, sha256: Str = "original") -> Fingerprint {
  Fingerprint {
    stamp: Stamp { size, modified: FileTime.from_seconds(86_400), mode: 0o644 },
    sha256,
  }
}

// A picture of 1,000 bytes, last modified at the start of 2 January 1970.
pub fn picture(name: Str) -> Picture { Picture { name, fingerprint: fingerprint() } }

// A review of these pictures in /out, with nothing decided.
pub fn review_of(files: List<Text>) -> Review {
  var review = Review { tool: fake_tool.tool() }
  for at, numbering in series.numberings(files) {
    review.pictures["/out/{files[at]}"] = Picture { ..picture(files[at]), numbering }
  }

  review
}
