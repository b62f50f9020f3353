// The server's routes.
import server/backend
import server/http
import ./account
import ./account_mail
import ./addresses
import ./blog
import ./breaks
import ./import_preview
import ./imports
import ./memberships
import ./people
import ./pieces
import ./references
import ./reset
import ./roster
import ./roster_sheet
import ./state { database }

pub fn config() -> http.Config {
  http.Config {
    logged_params: ["id"],  // The log shows each mutation's id, so it mustn't be a secret.
  }
}

// A file's add_routes serves its queries and mutations.
pub fn add(edit router: backend.Router) {
  account.add_routes(edit router)
  addresses.add_routes(edit router)
  blog.add_routes(edit router)
  breaks.add_routes(edit router)
  memberships.add_routes(edit router)
  people.add_routes(edit router)
  pieces.add_routes(edit router)
  references.add_routes(edit router)
  reset.add_routes(edit router)
  roster.add_routes(edit router)
  roster_sheet.add_route(edit router)

  // A confirmation has a file and its plan, and JSON can take six bytes for each byte of both.
  router.with(http.Options { max_body: 8 << 20 }, group => {
    import_preview.add_routes(edit group)
    imports.add_routes(edit group)
  })

  backend.add_sign_out(edit router, database)
  router.background(() => account_mail.send_codes(database))
  router.background(() => account_mail.send_links(database))
}

// Says who sent each request.
pub fn identify(request: backend.Credentials) -> backend.Identity {
  backend.identify(request, database.members())
}
