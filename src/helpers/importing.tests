// Sending a GEDCOM file during a scene.
import calls { Upload }
import server/scenarios { TestClient }
import ../imports { Summary }
import ../tree { Heading }

pub const tuohy_file: Str = embed "../../samples/tuohy.ged"

pub fn upload(bytes: [u8]) -> Upload<20_000_000> {
  Upload { client_file_name: "family.ged", client_content_type: "text/plain", bytes }
}

pub fn summary_of(member: TestClient, bytes: [u8]) -> Summary {
  member.send(Server.imports.look_over(upload(bytes)))
}

pub fn import_tree(member: TestClient, bytes: [u8]) -> Text {
  member.send(Server.imports.confirm(upload(bytes), Heading { title: "Imported" }))
}
