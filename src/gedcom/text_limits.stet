// How many characters an import keeps of each text. The build finds these by asking the types in
// src/family.stet, so they can't differ from what the forms accept.
import ../family { Name, Notes, Place, Source }

pub const name_limit = longest(text => Name.of(text) is not none)
pub const place_limit = longest(text => Place.of(text) is not none)
pub const source_limit = longest(text => Source.of(text) is not none)
pub const notes_limit = longest(text => Notes.of(text) is not none)

fn longest(is_accepted: fn(Text) -> Bool) -> Int {
  var count = 0
  while is_accepted("a".repeat(count + 1)) { count += 1 }
  count
}
