// Copies complete editions to a new folder.
import file_trees
import io
import system
import ./choosing { Pick }
import ./editions { Edition }
import ./layout

// Staging never adds to an earlier run's folder or replaces it. So `out` can't be left with an
// edition that has since gone stale among fresh ones, and nobody's files are lost.
const new_folder = system.TreeOptions {
  max_total_bytes: Size.largest(),
  max_entries: Size.largest(),
  mode: 0o666,
  allow_empty_target: true,
}

// Copying `from` to `to` puts this file of the edition's chapter where it belongs.
spec fn stages(edition: Edition, index: Int, pick: Pick, from: Str, to: Str) -> Bool {
  layout.belongs_at(edition, index, pick, to)
    and from == "{edition.chapters[index].unit}/{pick.file}"
}

spec fn was_copied(edition: Edition, index: Int, pick: Pick) -> Bool {
  any copy_file(_, _, from, to) returned _ { stages(edition, index, pick, from, to) }
}

spec fn was_chapter_copied(edition: Edition, index: Int) -> Bool {
  every pick in edition.chapters[index].files() { was_copied(edition, index, pick) }
}

spec fn was_edition_copied(edition: Edition) -> Bool {
  every index in 0..edition.chapters.size { was_chapter_copied(edition, index) }
}

fn copy_file(book: io.Folder, edit tree: file_trees.TreeWriter, from: Str, to: Str) {
  source = book.open(from)
  tree.add_file(to, add => source.read_with(add))
}

fn copy_editions(book: io.Folder, edit tree: file_trees.TreeWriter, complete: [Edition]) {
  proved require layout.are_well_named(complete)
  claim if succeeds {
    every edition in complete { was_edition_copied(edition) }
  }

  for edition in complete {
    for index in 0..edition.chapters.size {
      placements = layout.place_chapter(edition, index)
      for position, placement in placements {
        invariant every done in 0..index { was_chapter_copied(edition, done) }
        invariant every done in 0..position { was_copied(edition, index, placements[done].pick) }

        proof cut_join(edition.language.code, '/', placement.to)
        copy_file(book, edit tree, placement.from, "{edition.language.code}/{placement.to}")
      }
    }
  }
}

// `out` appears with all of the editions in it, or not at all.
pub fn stage(book: io.Folder, complete: [Edition], out: Path) {
  proved require layout.are_well_named(complete)

  // All that it writes is one new folder, which may not replace anything.
  claim never uses files except [
    files.read,
    file_trees.save_tree_with,
    file_trees.TreeWriter.add_file,
  ]
  claim file_trees.save_tree_with.calls.size <= 1
  claim before file_trees.save_tree_with(to, options, _) {
    to == out and not options.replace_target
  }

  // Only the editions' own files are copied, each to its own place.
  claim before copy_file(_, _, from, to) {
    any edition in complete {
      any index, chapter in edition.chapters {
        any pick in chapter.files() { stages(edition, index, pick, from, to) }
      }
    }
  }

  claim never uses file_trees.TreeWriter.add_file except [copy_file]

  // None is left out.
  claim if succeeds {
    every edition in complete { was_edition_copied(edition) }
  }

  file_trees.save_tree_with(out, new_folder, tree => copy_editions(book, edit tree, complete))
}
