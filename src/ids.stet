// Visitors see these ids, so they're random. A gap in a series, or in the counter that begins
// `tx.new_id()`, would show that something is hidden.
import codec
import ./family { PersonId }

pub fn for_tree() -> Text { codec.hex(Random.bytes(8)) }
pub fn for_person() -> PersonId { PersonId(Random.below(1 << 50) + 1) }
