// One unit of the book: what book.txt asks of it, and what its folder has.
import ./history { History }
import ./outline { Unit }
import ./revisions { Id, Part, Series }

// What was found for one unit. `strays` has the paths of the notes that fit nothing in book.txt.
// Each could be a substantive revision under the wrong name, so it blocks the unit.
pub data Material { unit: Unit, history: History, strays: List<Text> = [] }

// Nothing blocks the unit in every edition.
pub spec fn Material.is_in_order(self) -> Bool {
  @strays.is_empty()
    and @history.has_one_origin(:text)
    and every name in @unit.drawings { @history.has_one_origin(:drawing(name)) }
}

// Has a list for each part that has current originals in several folders, with the text's first.
// One of them may be a translation that would never go stale, so they block the unit.
pub fn Material.rival_originals(self) -> List<List<Id>> {
  parts = [Part.text] + @unit.drawings.map(name => Part.drawing(name))
  parts.filter_map(part => @history.rival_originals(part))
}

// What every edition has to have of the unit.
pub fn Material.parts(self) -> List<Part> {
  [Part.text, Part.answers] + @unit.drawings.map(name => Part.drawing(name))
}

// The revisions that an edition chooses among in its own folder, newest first. One that's kept
// takes the place of all the others, even if it isn't there.
pub fn Material.choices_in(self, own: Series) -> List<Id> {
  number = @unit.keeps.get(own) else return @history.ids_in(own)
  [Id { series: own, number }]
}

// Where the revision's file is in the book's folder, unless it's deleted or empty. An unclear
// revision may have several.
pub fn Material.paths_of(self, id: Id) -> List<Text> {
  match @history.get(id) {
    some(:noted(_, :present(file))) => ["{@unit.name}/{file}"]
    some(:unclear(unclear)) => unclear.files.map(file => "{@unit.name}/{file}")
    some(:noted(_, :deleted | :empty)) | none => []
  }
}
