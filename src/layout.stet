// Where each chosen file goes in its edition's folder.
import ./choosing { Pick }
import ./editions { Edition }
import ./revisions

// `from` is a path in the book's folder, and `to` is one in the edition's.
pub data Placement { pick: Pick, from: Text, to: Text }

// The revision's number is dropped, so that a text can always refer to its drawing as leaf.svg.
fn staged_name(pick: Pick) -> Text {
  (_, extension) = revisions.parse_name(pick.file) else panic("a file is named for its revision")
  "{pick.id.series.part.label()}{extension}"
}

// The folders are numbered, and with the same number of digits, so they sort in the book's order.
pub fn place_chapter(edition: Edition, index: Int) -> List<Placement> {
  chapter = edition.chapters[index]
  digits = max("{edition.chapters.size}".size, 2)
  folder = "{(index + 1).zero_pad(digits)}-{chapter.unit}"
  chapter.picks().map(pick => {
    Placement { pick, from: "{chapter.unit}/{pick.file}", to: "{folder}/{staged_name(pick)}" }
  })
}
