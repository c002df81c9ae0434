// A family tree, as it's saved. A form shows the message that follows each `where`.
import ./family { Family }
import ./links

// A tree is saved and narrowed as a whole, so its size has a limit.
pub const max_people = 1_000

pub type Title = Text
  where not it.is_blank() and it.char_count() <= 80, "Enter a title of up to 80 characters."

pub type District = Text where it.char_count() <= 80, "Keep the district to 80 characters."

pub type Introduction = Text
  where it.char_count() <= 600, "Keep the introduction to 600 characters."

pub data Heading { title: Title, district: District = "", introduction: Introduction = "" }

// The copy that the team works on.
pub data Tree { heading: Heading, kin: Family = Family {} } where links.are_sound(kin)
