import system { FakeDisk }
import tasks
import ./fake_tool { make_files }

with Fs, Disk, FileInfo, FileControl = FakeDisk.new()

fn look_up(name: Str) -> Text {
  var listings = Listings()
  locate(Question { name, folder: "/out", reach: :around }, edit listings).path
}

test "every spelling of a name leads to the same file" {
  make_files(["/out/1950/gran.tif", "/out/other.tif"])
  found = look_up(each("gran.tif", "gr….tif", "../out/1950/gran.tif", "/out/19…"))
  expect found == "/out/1950/gran.tif"
  expect fingerprint(found).stamp.size == 3
  expect fingerprint(found).sha256.starts_with("cba06b57")
  expect stamp(found) == fingerprint(found).stamp
}

test "an edit shows even if it keeps the size and the date" {
  make_files(["/out/a"])
  before = fingerprint("/out/a")
  io.save("/out/a", "OLD")
  file_details.set_times("/out/a", before.stamp.modified, before.stamp.modified)
  after = fingerprint("/out/a")
  expect after.stamp == before.stamp and after != before
}

test "a file that's saved while it's read never gets a fingerprint of half of each" {
  make_files(["/out/a"])
  simulate(only: [], () => {
    (found, _) = tasks.all(
      () => some(fingerprint("/out/a")) catch Doubt.unreadable(_) { none },
      () => io.save("/out/a", "longer", durable: false),
    )
    if found is some(taken) {
      expect (taken.stamp.size == 3) == taken.sha256.starts_with("cba06b57")
    }
  })
}

test "a folder that the tool can't enter either doesn't stop a search" {
  make_files(["/out/a.tif", "/out/lost+found/a.tif"])
  file_details.chmod("/out/lost+found", 0)
  expect look_up("a.tif") == "/out/a.tif"
}

test "a folder that the tool can enter, but that can't be listed, leaves the name in doubt" {
  make_files(["/out/a.tif", "/out/private/a.tif"])
  file_details.chmod("/out/private", 0o300)
  expect look_up("a.tif") fails Doubt.unreadable(_)
}

test "only a plain file has a fingerprint" {
  make_files(["/out/folder/a"])
  file_details.make_symlink("/out/folder/a", "/out/link")
  expect look_up(each("link", "./folder")) fails Doubt.not_plain_file
  expect look_up(each("gone", "./gone")) fails Doubt.not_found
  expect stamp("/out/link") fails Doubt.not_plain_file
}

test "a path that's cut too short isn't searched for" {
  make_files(["/out/a.tif"])
  expect look_up("/o…/a.tif") fails Doubt.too_short
}

test "a twin behind a link to a folder is found" {
  make_files(["/out/a.tif", "/elsewhere/a.tif"])
  file_details.make_symlink("/elsewhere", "/out/more")
  expect look_up("a.tif") fails Doubt.ambiguous(2, _)
}

test "links that loop don't stall a search" {
  make_files(["/out/a.tif", "/out/folder/b.tif"])
  file_details.make_symlink("/out/folder", "/out/folder/again")
  file_details.make_symlink("/out/itself", "/out/itself")
  expect look_up("a.tif") == "/out/a.tif"
}

test "a link that's reached by several paths is followed by each" {
  make_files(["/elsewhere/x.tif", "/out/1950/b/x.tif"])
  file_details.make_symlink("/out/1950", "/out/best")
  file_details.make_symlink("/elsewhere", "/out/1950/more")
  expect files_below("/out").sorted()
    == ["1950/b/x.tif", "1950/more/x.tif", "best/b/x.tif", "best/more/x.tif"]
  expect look_up(each("1950/…/x.tif", "best/…/x.tif")) fails Doubt.ambiguous(2, _)
}

test "a tangle of links leaves the name in doubt" {
  make_files(["/out/a.tif"])
  for from in 0..12 { make_files(["/out/{from}/b.tif"]) }
  for from in 0..12 {
    for to in 0..12 {
      file_details.make_symlink(to_path("/out/{to}"), "/out/{from}/{to}")
    }
  }

  expect look_up("a.tif") fails Doubt.unreadable(_)
}

test "a folder that can't be listed leaves the name in doubt" {
  make_files(["/out/a.tif"])
  FileInfo.read_folder.answer_next(:failed(:busy))
  expect look_up("a.tif") fails Doubt.unreadable(_)
}

test "on a drive that ignores case, a twin in another case is found" {
  Fs.ignores_case = true
  make_files(["/out/GRAN.TIF", "/out/1950/gran.tif"])
  expect look_up("gran.tif") fails Doubt.ambiguous(2, ["1950/gran.tif", "GRAN.TIF"])
}

test "a name is found just when the drive itself opens one file by it" {
  Fs.ignores_case = each(false, true)
  make_files(["/out/1950/mémé.tif", "/out/" + each("mémé.tif", "mémé.TIF", "MÉMÉ.TIF", "meme.tif")])
  make_files(["/out/" + each("other.tif", "MéMé.TIF", "1950/MéMé.TIF", "me\u{301}me\u{301}.tif")])
  name = each("mémé.tif", "mé….tif", "/out/…mémé.tif")
  if io.exists("/out/mémé.tif") {
    expect look_up(name) fails Doubt.ambiguous(2, _)
  } else {
    expect look_up(name) == "/out/1950/mémé.tif"
  }
}

test "a lone file is found however its path is written, and wherever its bytes are cut" {
  make_files(["/out/1950/é写真.tif"])
  folder =
    each("/out/", "/out//", "out/./", "/bin/../out/", "out/a/../") + each("1950/", "1950/.//")
  own: List<u8> = copy "é写真.tif".bytes
  for from in 0..=own.size {
    for to in from..=own.size {
      mark = if from == to { "" } else { "…" }
      name = system.decode_file_name(concat([folder, own[..from], mark, own[to..]]))
      var listings = Listings()
      expect locate(Question { name, folder: "/out", reach: :below }, edit listings).path
        == "/out/1950/é写真.tif"
    }
  }
}
