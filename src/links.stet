// The routes for links and their trails.
import server/db { Tx }
import server/http { SignedIn }
import server/verbs { Verbs }
import ./answers { Answer, Link }
import ./names { Name }
import ./quotas { Parameters }
import ./stored
import ./trails { Visitor }

pub fn add_routes(edit router: http.Router<Text>) { router.query("GET /trail", show_trail) }

// `visitor` has no default, so that nobody is taken to be signed in by oversight.
data Asked is http.Query { screen: Name, has: Parameters = [], visitor: Visitor }

fn show_trail(_: SignedIn<Text>, edit tx: Tx, asked: Asked) -> Answer {
  stored.registry(edit tx)
    .answer(Link { screen: asked.screen, parameters: asked.has }, asked.visitor)
}
