import file_details
import system { FakeDisk }
import ./helpers { digest_of, id }
import ./records { Entry }

fn record_for(code: Str) -> Record {
  var record = Record.new(code)
  record.add(Entry { path: "01-a/text.md", id: id("{code}/text.1"), digest: "aa", sources: [] })
  record
}

fn disk_with_amharic() -> FakeDisk {
  var disk = FakeDisk.new()
  disk.files["press/am/record.txt"] = record_for("am").encode().into_bytes()
  disk.files["press/am/01-a/text.md"] = copy "Plants need light.".bytes
  disk
}

with Fs, Disk, FileInfo, FileControl = disk_with_amharic()

fn inspected() -> List<Staged> {
  languages = ["am", "om", "ti", "so"].map(code => Language { code, name: code })
  inspect(io.Folder.open_to_read("press"), languages)
}

fn faults() -> List<(Text, Fault)> {
  _ = inspected() catch Refusal(refusal) { return refusal.faults }
  []
}

test "all that isn't hidden is listed, and only what was recorded is read" {
  io.make_folders("press/am/.git")
  io.save("press/am/.git/head", "")
  io.save("press/am/01-a/.DS_Store", "")
  io.save("press/am/cover.pdf", "")
  file_details.chmod("press/am/cover.pdf", 0)
  file_details.make_symlink("01-a", "press/am/02-b")
  [staged] = inspected() else panic("there's one edition")
  expect staged.record == record_for("am")
  expect staged.kinds.map((path, kind) => "{path} {kind.name}").sorted()
    == ["01-a folder", "01-a/text.md file", "02-b link", "cover.pdf file", "record.txt file"]
  expect staged.digests.map((path, digest) => "{path} {digest}")
    == ["01-a/text.md {digest_of("Plants need light.")}"]
}

test "files, other links and hidden folders beside the editions are ignored" {
  io.save("press/om", "")
  file_details.make_symlink("am", "press/{each("fr", "Ti", ".ti")}")
  io.make_folders("press/.Trashes")
  expect inspected().map(staged => staged.record.code) == ["am"]
  io.remove_tree("press/am")
  expect faults() == [("press", :no_edition)]
}

test "a link with an edition's code is refused, wherever it leads, along with the other faults" {
  file_details.make_symlink(each("am", "am/record.txt", "nothing", "ti", ".."), "press/ti")
  expect faults() == [("press/ti", :link)]
  io.remove_tree("press/am")
  expect faults() == [("press/ti", :link)]
  io.make_folders("press/om")
  expect faults() == [("press/om", :no_record), ("press/ti", :link)]
}

test "every folder that can't be judged is named" {
  for code in ["fr", "om", "so", "ti"] { io.make_folders("press/{code}") }
  io.save("press/fr/record.txt", record_for("fr").encode())
  io.save("press/so/record.txt", "")
  io.save("press/ti/record.txt", record_for("am").encode())
  expect faults() == [
    ("press/fr", :unlisted),
    ("press/om", :no_record),
    ("press/so", :damaged),
    ("press/ti", :misplaced),
  ]
}

test "a record has to be a plain file" {
  io.rename("press/am/record.txt", "press/record.txt")
  if each(false, true) {
    io.make_folders("press/am/record.txt")
  } else {
    file_details.make_symlink("../record.txt", "press/am/record.txt")
  }

  expect faults() == [("press/am", :damaged)]
}
