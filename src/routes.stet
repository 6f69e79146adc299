// The server's routes.
import server/backend
import server/http
import ./account
import ./account_mail
import ./people
import ./plans
import ./recipes
import ./reset
import ./state { database }
import ./tiles

pub fn config() -> http.Config {
  http.Config {
    logged_params: ["id"],  // The log says which recipe, tile, plan or account was changed.
  }
}

// A file's add_routes serves its queries and mutations.
pub fn add(edit router: backend.Router) {
  account.add_routes(edit router)
  people.add_routes(edit router)
  plans.add_routes(edit router)
  recipes.add_routes(edit router)
  reset.add_routes(edit router)
  tiles.add_routes(edit router)
  backend.add_sign_out(edit router, database)
  router.background(() => account_mail.send_links(database))
}

// Says who sent each request.
pub fn identify(request: backend.Credentials) -> backend.Identity {
  backend.identify(request, database.members())
}
