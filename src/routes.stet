// The server's routes.
import server/backend
import server/http
import ./account
import ./account_mail
import ./dossier
import ./gallery
import ./imports
import ./publication
import ./records
import ./releases
import ./reset
import ./samples
import ./state { database }
import ./team
import ./trees
import ./workbench

// To keep one user from filling the server, add `calls_per_tenant` (`stet doc OVERLOAD`).
pub fn config() -> http.Config {
  http.Config {
    logged_params: ["id"],  // The log shows each mutation's id, so it mustn't be a secret.
  }
}

// A file's add_routes serves its queries and mutations.
pub fn add(edit router: backend.Router) {
  account.add_routes(edit router)
  trees.add_routes(edit router)
  team.add_routes(edit router)
  reset.add_routes(edit router)
  records.add_routes(edit router)
  workbench.add_routes(edit router)
  dossier.add_routes(edit router)
  samples.add_routes(edit router)
  releases.add_routes(edit router)
  gallery.add_routes(edit router)
  publication.add_routes(edit router)

  // A file of 20 MB can have five million lines.
  router.with(http.Options { memory: 1 << 30 }, group => imports.add_routes(edit group))
  backend.add_sign_out(edit router, database)
  router.background(() => account_mail.send_links(database))
}

// Says who sent each request.
pub fn identify(request: backend.Credentials) -> backend.Identity {
  backend.identify(request, database.members())
}
