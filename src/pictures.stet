// What is known about one file that the tool asked about.
import json { Json }
import system { FileTime }

pub type Answer = yes | no

// What can be learned about a file without reading it.
pub data Stamp { size: Int, modified: FileTime, mode: Int }

// A file is unchanged if its fingerprint is the same. The contents count because photo tools often
// put a file's date back after an edit. The inode doesn't, since on a memory card or an exFAT drive
// it changes at each mount.
pub data Fingerprint { stamp: Stamp, sha256: Text }

// What's at a picture's path.
pub type Sight =
  | file(Fingerprint)
  | missing
  | elsewhere  // a link or a folder, or whatever is behind a link on the way there

pub data Picture {
  name: Text,  // as the list shows it
  fingerprint: Fingerprint,
  numbering: Numbering? = none,
  choice: Answer? = none,      // the owner's decision about this one picture
  is_found: Bool = true,       // whether a question led to it in the latest `collect` or `refresh`
  folder_route: Text? = none,  // the tool's path to its folder, if that has a link in it
}

pub Picture is Json { folder_route as "tools_folder" }

// A picture's place in a numbered series: scan_007.tif is number 7 of "scan_#.tif".
pub data Numbering { series: Text, number: Int }
