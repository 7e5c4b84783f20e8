import exec { FakeExec, FakeStreams, Scripts }
import file_details
import system { FakeDisk }
import ./fake_tool { collected, make_files }

with Exec, Scripts = FakeExec.new(),
  Net = FakeStreams.new(),
  Fs, Disk, FileInfo, FileControl = FakeDisk.new()

test "everything is declined, and listed under its whole name" {
  make_files(["1950/scan_1.tif", "1950/scan_2.tif", "unasked.tif"])
  review = collected(["scan_1.tif", "sc…2.tif"])
  expect Exec.stdin_of(0) == "n\rn\r"
  expect review.is_complete and review.unclear.is_empty()
  expect review.pictures.keys() == ["/out/1950/scan_1.tif", "/out/1950/scan_2.tif"]
  second = review.pictures["/out/1950/scan_2.tif"]
  expect second.name == "1950/scan_2.tif" and second.numbering?.number == 2
}

test "a name that fits two files, or none, is set apart" {
  make_files(["a1z", "a2z"])
  review = collected(["a…z", "b"])
  expect review.pictures.is_empty()
  expect review.unclear.values() == [:ambiguous(2, ["a1z", "a2z"]), :not_found]
}

test "a file that can't be read is set apart, and the rest are listed" {
  make_files(["a", "b"])
  file_details.chmod("/out/a", 0)
  review = collected(["a", "b"])
  expect review.pictures.keys() == ["/out/b"]
  expect review.unclear.values() is [:unreadable(_)]
}

test "whichever disk call fails, each question is listed once" {
  make_files(["a", "b"])
  Fs.failing_calls = [each(0..60)]
  review = collected(["a", "b"])
  listed = review.pictures.map((_, picture) => copy picture.name)
    + review.unclear.map((question, _) => copy question.name)
  expect listed.sorted() == ["a", "b"]
}

test "a file that's asked about twice is set apart, by whatever names" {
  make_files(["a1z"])
  file_details.make_hard_link("/out/a1z", "/out/twin")
  review = collected(["a1z", each("a1z", "a…", "twin")])
  expect review.pictures.is_empty()
  expect Set.of(review.unclear.values()).keys() == [:repeated]
}
