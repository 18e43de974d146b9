import system { FakeDisk }

with Fs, Disk, FileInfo, FileControl = FakeDisk.new()

test "a file that can't be read only fails when it's asked for" {
  Fs.files["lab/good"] = copy "text".bytes
  Fs.files["lab/bad"] = [0xff]
  files = Snapshot("lab", ["good", "bad", "absent"])
  expect files.read("good") == "text"
  expect files.has("bad") and not files.has("absent")
  expect files.read("bad") fails io.Error { reason: :not_utf8, .. }
  expect files.read("absent") fails io.Error { reason: :missing, .. }
}

test "a change is seen even if the file keeps its size and its times" {
  Fs.files["lab/a"] = copy "new".bytes
  Fs.read.answer_next(:ok(copy "old".bytes))
  expect Snapshot("lab", ["a"]) fails FilesChanged {}
}
