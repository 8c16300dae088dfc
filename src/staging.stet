// Copies complete editions to a new folder.
import file_trees
import io
import system
import ./editions { Edition }
import ./layout

// Staging never adds to an earlier run's folder or replaces it. So `out` can't be left with an
// edition that has since gone stale among fresh ones, and nobody's files are lost.
const new_folder = system.TreeOptions {
  max_total_bytes: Size.largest(),
  max_entries: Size.largest(),
  mode: 0o666,
  allow_empty_target: true,
}

// `out` appears with all of the editions in it, or not at all.
pub fn stage(book: io.Folder, complete: [Edition], out: Path) {
  file_trees.save_tree_with(out, new_folder, tree => {
    for edition in complete {
      for index in 0..edition.chapters.size {
        for placement in layout.place_chapter(edition, index) {
          source = book.open(placement.from)
          tree.add_file("{edition.language.code}/{placement.to}", add => source.read_with(add))
        }
      }
    }
  })
}
