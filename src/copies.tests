import system { FakeDisk }
import ./fake_tool { make_files }
import ./replacements { Replacement }
import ./samples { review_of }
import ./undoing { Tally }

with Fs, Disk, FileInfo, FileControl = FakeDisk.new()

type Drive = plain | separate | memory_card | share

test "read-only pictures are kept and put back, on any kind of drive" {
  Fs.user = 1000
  match each(Drive.all) {
    :plain => {}
    :separate => Fs.mount("/out")
    :memory_card =>
      (Fs.fixed_mode, Fs.supports_links, Fs.supports_new_renames) = (0o777, false, false)
    :share => (Fs.fixed_mode, Fs.mapped_user) = (0o777, 99)
  }

  make_files(["a", "b"])
  var review = review_of(["a", "b"])
  paths = review.pictures.keys()
  for path in paths {
    file = disk.to_path(path)
    if Fs.fixed_mode is none { file_details.chmod(file, 0o400) }
    review.pictures[path].fingerprint = disk.fingerprint(path)
    keep(".", path, disk.fingerprint(path))
    review.replaced[path] = Replacement { verdict: :chosen(:yes), has_original: true }
    io.remove(file)
    io.save(file, "new")
    if Fs.fixed_mode is none { file_details.chmod(file, 0o444) }
  }

  expect undoing.undo(".", review, Set.of(paths)) == Tally { put_back: 2 }
  for path, picture in review.pictures { expect disk.fingerprint(path) == picture.fingerprint }
  expect io.read_text("undone/seefirst-undo-1/out/b") == "new"
}
