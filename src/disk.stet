// Finds the file that a question is about, and takes its fingerprint. This module only reads.
import codec
import file_details
import io
import sha256
import system
import unicode
import unix
import ./names { Doubt, Question }
import ./own_files
import ./pictures { Fingerprint, Sight, Stamp }

// Folders that all link to each other have more paths than a search could ever follow.
const max_repeated_links = 1000

// A folder that's still to be listed, with the links on the way there, so that a loop of them ends.
data Branch { prefix: Text = "", links: List<(Int, Int)> = [] }

// The files below each folder that has been searched, so that many names can share one walk.
pub type Listings { pub readonly by_root: Map<Text, List<Text>> }

pub fn Listings.new() -> Listings { Listings { by_root: Map() } }

// The tool may ask about a file anywhere.
pub fn to_path(text: Str) -> Path { system.any_path(text) }

// Whether the question can only be about `path`, given the files that have been listed.
pub spec fn leads_to(question: Question, path: Text, listed: Map<Text, List<Text>>) -> Bool {
  if question.whole_path() is some(whole) { return path == whole }
  sought = question.as_listed()
  sought.search() is some(search)
    and listed.get(search.root) is some(files)
    and sought.singles_out(path, files)
}

// Whether the name has to be searched for, and either can't be or didn't fit just one file.
spec fn is_unclear(question: Question, listed: Map<Text, List<Text>>) -> Bool {
  if question.whole_path() is not none { return false }
  search = question.as_listed().search() else return true
  listed.get(search.root) is some(files) and files.count(file => search.fits(file)) != 1
}

// Whether each listing is an earlier one, or has just been read from the disk.
spec fn are_from_disk(listed: Map<Text, List<Text>>, earlier: Map<Text, List<Text>>) -> Bool {
  every root, files in listed {
    earlier.get(root) == files or files_below(root) returned files
  }
}

// A file's real path, and the one that a question gave for it, which may go through links.
pub data Location { path: Text, as_asked: Text }

// Finds the file that a question is about. Fails with a Doubt unless that's just one plain file.
pub fn locate(question: Question, edit listings: Listings) -> Location {
  claim if succeeds {
    not question.is_folder_guessed()
      and not question.is_out_of_turn
      and not question.may_be_dos_alias
  }

  claim if succeeds {
    last real_file(path) returned real and result == Location { path: real, as_asked: path }
  }

  claim if succeeds { leads_to(question, result.as_asked, listings.by_root) }

  claim are_from_disk(listings.by_root, old listings.by_root)

  // The folder that's looked in is the one that the owner's path leads to now.
  claim if succeeds and question.folder_route is some(route) {
    is_same_folder(route, question.folder) returned true
  }

  // No file answers to another reading of the question.
  claim if succeeds {
    every rival in question.rivals {
      other = Question { ..question, name: rival.name, reach: rival.reach, rivals: [] }
      find_file(other, _) failed :not_found
    }
  }

  // A question with one reading is only given up on for one of these reasons.
  claim if fails and question.rivals.is_empty() {
    question.is_folder_guessed()
      or question.is_out_of_turn
      or question.may_be_dos_alias
      or (question.folder_route is some(route)
        and is_same_folder(route, question.folder) called
        and is_same_folder never returned true)
      or is_unclear(question, listings.by_root)
      or files_below failed _
      or rule_out_twins failed _
      or real_file failed _
  }

  if question.may_be_dos_alias { fail Doubt.dos_alias }
  if question.is_out_of_turn { fail Doubt.out_of_turn }
  if question.is_folder_guessed() { fail Doubt.no_folder }
  if question.folder_route is some(route) and not is_same_folder(route, question.folder) {
    fail Doubt.relinked(route)
  }

  for rival in question.rivals {
    _ = find_file(question.read_as(rival), edit listings) catch Doubt.not_found { continue }
    fail Doubt.two_readings(rival.name)
  }

  find_file(question, edit listings)
}

// Tidies a folder's path, unless that would lead elsewhere, as a .. after a link does.
pub fn tidy_folder(path: Str) -> Text {
  tidy = names.tidy(path)
  if io.is_same_file(to_path(tidy), to_path(path)) { tidy } else { path }
}

// Returns the real path of the folder that `path` leads to, or none if it can't be followed to one.
pub fn folder_at(path: Str) -> Text? {
  found = try (io.stat(to_path(path)) catch io.Error {
    reason: :not_folder | :denied | :invalid | :link,
    ..,
  } {
    none
  })

  if found.kind == :folder { io.real_path(to_path(path)) } else { none }
}

// Returns a path to a real folder that begins with one of the links in `start`, if any can be seen.
pub fn path_through_link(start: Str, folder: Str) -> Text? {
  entries = entries_of(to_path(start)) catch _ { return none }
  for entry in entries {
    if entry.kind is not :link | :unknown { continue }
    link = names.join(start, entry.text())
    target = (folder_at(link) catch _ { none }) else continue
    if target != link and "{folder}/".starts_with("{target}/") {
      return link + folder[target.size..]
    }
  }

  none
}

// Fails with a Doubt if it can't tell.
fn is_same_folder(first: Text, second: Text) -> Bool {
  io.is_same_file(to_path(first), to_path(second)) catch io.Error(e) { fail doubt_from(e) }
}

fn find_file(question: Question, edit listings: Listings) -> Location {
  path = question.whole_path()
    else (search_for(question.as_listed(), edit listings) catch io.Error(e) { fail doubt_from(e) })
  Location { path: real_file(path), as_asked: path }
}

// Returns the real path of a plain file. Fails with a Doubt if there's none at `path`.
fn real_file(path: Text) -> Text {
  {
    _ = plain_file_metadata(to_path(path))
    io.real_path(to_path(path))
  } catch io.Error(e) {
    fail doubt_from(e)
  }
}

// Reads the whole file. Fails with a Doubt if it can't.
pub fn fingerprint(path: Str) -> Fingerprint {
  read_fingerprint(to_path(path)) catch io.Error(e) { fail doubt_from(e) }
}

// Like `fingerprint`, without reading the file.
pub fn stamp(path: Str) -> Stamp {
  stamp_of(plain_file_metadata(to_path(path))) catch io.Error(e) { fail doubt_from(e) }
}

// Says what's now at a path that was once a plain file's real one. Reads the whole file.
pub fn look_at(path: Str) -> Sight {
  folder = names.parent(path)
  {
    if io.real_path(to_path(folder)) != folder { return :elsewhere }
    Sight.file(read_fingerprint(to_path(path)))
  } catch e {
    match e {
      Doubt(doubt) => if doubt == :not_found { :missing } else { :elsewhere }
      io.Error(failure) => if failure.reason is :missing | :not_folder {
        :missing
      } else {
        fail failure
      }
    }
  }
}

// Whether the file can be seen to be as it was. It's only read if its stamp is the same.
pub fn is_unchanged(path: Str, was: Fingerprint) -> Bool {
  (stamp(path) == was.stamp and look_at(path) == :file(was)) catch _ { false }
}

// Returns a file's device and inode, which its hard links share.
pub fn identity(path: Str) -> (Int, Int) {
  found = plain_file_metadata(to_path(path)) catch io.Error(e) { fail doubt_from(e) }
  (found.device, found.inode)
}

fn stamp_of(found: unix.Metadata) -> Stamp {
  Stamp { size: found.size, modified: found.modified, mode: found.mode }
}

fn doubt_from(failure: io.Error) -> Doubt {
  if failure.reason is :missing | :not_folder {
    :not_found
  } else {
    :unreadable(failure.unquoted())
  }
}

fn search_for(question: Question, edit listings: Listings) -> Text {
  search = question.search() else fail Doubt.too_short
  if not listings.by_root.has(search.root) {
    listings.by_root[search.root] = files_below(search.root)
  }

  files = listings.by_root[search.root]
  found = search.only_match(files)
  rule_out_twins(question, found, search.root, files)
  names.join(search.root, found)
}

// Fails with a Doubt if the name also fits a file other than `found`, on a drive that ignores case.
fn rule_out_twins(question: Question, found: Str, root: Str, files: [Text]) {
  caseless = question.ignoring_case().search() else fail Doubt.too_short
  matches = files.filter(file => {
    file == found
      or (caseless.fits(unicode.name_key(file)) and opens_in_other_case(file, root, files))
  })

  if matches.size > 1 { fail names.ambiguity(matches) }
}

// Each step of the path is tried alone, since it may cross from one drive to another.
fn opens_in_other_case(file: Str, root: Str, files: [Text]) -> Bool {
  steps: List<Text> = file.split('/').map(step => copy step)
  for at, step in steps {
    var respelled = copy steps
    respelled[at] = if step == step.lower_ascii() { step.upper_ascii() } else { step.lower_ascii() }
    other = respelled.join("/")
    if io.exists(to_path(names.join(root, other))) and not files.has(other) { return true }
  }

  false
}

// Lists everything but the folders and this program's own files. Unlike io.walk, this follows links
// to folders, as the tool would, and by every path to them, since a name may fit just one of those.
fn files_below(root: Str) -> List<Text> {
  var files = List<Text>(), pending: List<Branch> = [Branch {}]
  var followed = Set<(Int, Int)>(), repeats = 0
  while pending.pop() is some(branch) {
    folder = to_path(names.join(root, branch.prefix))
    for entry in entries_of(folder) {
      last_step = entry.text()
      if own_files.is_own(folder, last_step) { continue }
      name = "{branch.prefix}{last_step}"
      if entry.kind == :folder {
        pending.push(Branch { prefix: "{name}/", links: copy branch.links })
      } else if entry.kind is :link | :unknown
          and link_to_folder(to_path(names.join(root, name))) is some(link) {
        if branch.links.has(link) { continue }
        if not followed.add(link) { repeats += 1 }
        if repeats > max_repeated_links { fail Doubt.unreadable("its links form too many paths") }
        pending.push(Branch { prefix: "{name}/", links: branch.links + [link] })
      } else {
        files.push(name)
      }
    }
  }

  files
}

fn entries_of(path: Path) -> List<unix.Entry> {
  // The tool runs as this user too, so it can't mean a file in a folder such as lost+found.
  if FileInfo.check_access(path, :execute) is :failed(:denied) { return [] }

  folder = io.Folder.open_to_read(path) catch io.Error { reason: :missing, .. } { return [] }
  match FileInfo.read_folder(folder.handle) {
    :ok(entries) => entries
    :failed(reason) => fail io.error(path, reason)
  }
}

// Returns the link's own device and inode, if it leads to a folder.
fn link_to_folder(path: Path) -> (Int, Int)? {
  // The tool can't follow a link that loops or is closed to this user either.
  target = try (io.stat(path) catch io.Error { reason: :denied | :invalid | :link, .. } { none })
  if target.kind != :folder { return none }
  file_details.metadata(path, follow: false).map(link => (link.device, link.inode))
}

// Some tools replace a link and some write through it, so there's no telling what a yes for one
// would mean.
fn plain_file_metadata(path: Path) -> unix.Metadata {
  found = file_details.metadata(path, follow: false) else fail Doubt.not_found
  if found.kind != :file { fail Doubt.not_plain_file }
  found
}

// Fails with a Doubt if there's no plain file at `path`.
pub fn read_fingerprint(path: Path) -> Fingerprint {
  before = plain_file_metadata(path)
  var hash = sha256.Sha256.new()
  file_details.open_regular_file(path).read_with(chunk => hash.add(chunk))

  // A large file takes a while to read, and may be edited or swapped meanwhile.
  after = plain_file_metadata(path)
  if (after.device, after.inode, after.changed) != (before.device, before.inode, before.changed) {
    fail io.error(path, :changed)
  }

  Fingerprint { stamp: stamp_of(after), sha256: codec.hex(hash.digest()) }
}
