// Copies complete editions to a new folder, each with its record.
import file_trees
import io
import system
import ./choosing { Pick }
import ./editions { Book, Edition }
import ./hashing
import ./layout
import ./outline
import ./recording { Recorder }
import ./records { Digest, Entry, Record }

// A chosen file had something in it when the book was read, but not when it was copied.
pub data Emptied { path: Text }

// Staging never adds to an earlier run's folder or replaces it. So `out` can't be left with an
// edition that has since gone stale among fresh ones, and nobody's files are lost. Nor does it take
// an empty folder's place, which would lose that folder's group.
const new_folder = system.TreeOptions {
  max_total_bytes: Size.largest(),
  max_entries: Size.largest(),
  mode: 0o666,  // The press has to read the files, so only the umask restricts them.
}

// Copying `from` to `to` puts this file of the edition's chapter where it belongs.
spec fn stages(edition: Edition, index: Int, pick: Pick, from: Str, to: Str) -> Bool {
  layout.belongs_at(edition, index, pick, to)
    and from == "{edition.chapters[index].unit}/{pick.file}"
}

spec fn was_copied(edition: Edition, index: Int, pick: Pick) -> Bool {
  any copy_file(_, _, from, to) returned _ { stages(edition, index, pick, from, to) }
}

spec fn was_chapter_copied(edition: Edition, index: Int) -> Bool {
  every pick in edition.chapters[index].files() { was_copied(edition, index, pick) }
}

spec fn was_edition_copied(edition: Edition) -> Bool {
  every index in 0..edition.chapters.size { was_chapter_copied(edition, index) }
}

spec fn was_recorded(edition: Edition) -> Bool {
  any save_record(_, record) returned _ { record.code == edition.language.code }
}

fn copy_file(folder: io.Folder, edit tree: file_trees.TreeWriter, from: Str, to: Str) -> Digest {
  source = folder.open(from)
  var digest = ""
  tree.add_file(to, add => { digest = hashing.read_file(source, add) })
  if digest == hashing.empty { fail Emptied { path: source.name } }
  digest
}

fn save_record(edit tree: file_trees.TreeWriter, record: Record) {
  claim file_trees.TreeWriter.add_file.calls.size <= 1
  claim before file_trees.TreeWriter.add_file(_, path, _, _) { path == "{record.code}/record.txt" }

  tree.add_file("{record.code}/{records.file_name}", add => add(record.encode()))
}

// Copies the files of the edition's chapter at `index`, and returns their entries for the record.
fn copy_chapter(
  folder: io.Folder,
  book: Book,
  edit tree: file_trees.TreeWriter,
  edit recorder: Recorder,
  edition: Edition,
  index: Int,
) -> List<Entry> {
  proved require outline.is_plain(edition.language.code)
  proved require edition.chapters.get(index) is some(chapter) and layout.is_well_named(chapter)
  claim if succeeds { was_chapter_copied(edition, index) }

  var entries = List<Entry>()
  placements = layout.place_chapter(edition, index)
  for placement in placements {
    proof cut_join(edition.language.code, '/', placement.to)
    digest = copy_file(folder, edit tree, placement.from, "{edition.language.code}/{placement.to}")
    entries.push(recorder.entry_for(folder, book.materials[index], placement, digest))
  }

  entries
}

fn copy_editions(
  folder: io.Folder,
  book: Book,
  edit tree: file_trees.TreeWriter,
  complete: [Edition],
) {
  proved require layout.are_well_named(complete)
  claim if succeeds {
    every edition in complete { was_edition_copied(edition) and was_recorded(edition) }
  }

  var recorder = Recorder.new()
  for edition in complete {
    var record = Record.new(edition.language.code)
    for index in 0..edition.chapters.size {
      record.add_all(copy_chapter(folder, book, edit tree, edit recorder, edition, index))
    }

    save_record(edit tree, record)
  }
}

// `book` was read from `folder`. `out` appears with all of the editions in it, or not at all.
pub fn stage(folder: io.Folder, book: Book, complete: [Edition], out: Path) {
  proved require layout.are_well_named(complete)

  // All that it writes is one new folder, which may not replace anything.
  claim never uses files except [
    files.read,
    file_trees.save_tree_with,
    file_trees.TreeWriter.add_file,
  ]
  claim file_trees.save_tree_with.calls.size <= 1
  claim before file_trees.save_tree_with(to, options, _) {
    to == out and not options.replace_target and not options.allow_empty_target
  }

  // Only the editions' own files are copied, each to its own place.
  claim before copy_file(_, _, from, to) {
    any edition in complete {
      any index, chapter in edition.chapters {
        any pick in chapter.files() { stages(edition, index, pick, from, to) }
      }
    }
  }

  // All else that it adds is those editions' records.
  claim never uses file_trees.TreeWriter.add_file except [copy_file, save_record]
  claim before save_record(_, record) {
    any edition in complete { record.code == edition.language.code }
  }

  // None is left out.
  claim if succeeds {
    every edition in complete { was_edition_copied(edition) and was_recorded(edition) }
  }

  // The save would refuse it too, but would give another reason for a path such as `.`.
  if io.exists(out) { fail io.error(out, :exists).error() }

  file_trees.save_tree_with(
    out,
    new_folder,
    tree => copy_editions(folder, book, edit tree, complete),
  )
}
