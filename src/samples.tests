// Values that several modules' tests share.
import system { FileTime }
import ./pictures { Fingerprint, Picture, Stamp }

pub fn fingerprint(size: Int = 1000, sha256: Str = "original") -> Fingerprint {
  Fingerprint {
    stamp: Stamp { size, modified: FileTime.from_seconds(86_400), mode: 0o644 },
    sha256,
  }
}

// A picture of 1,000 bytes, last modified at the start of 2 January 1970.
pub fn picture(name: Str) -> Picture { Picture { name, fingerprint: fingerprint() } }
