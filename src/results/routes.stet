// The routes for what the tutor learns from the survey. The reports in this folder read everyone's
// counts, so they're all `internal`, and these routes are the only way to them.
import server/http
import server/verbs { Verbs }
import ./comparisons { compare }
import ./disagreement_list { list_disagreements }
import ./estimates { list_estimates }
import ./ranking { show_ranking }
import ./sole_link_list { list_sole_links }

pub fn add_routes(edit router: http.Router<Text>) {
  // Only the tutor may call any of these.
  claim before http.Router.adds(_, route, _) { route.entry is :staff }

  router.read("GET /estimates", list_estimates)
  router.read("GET /ranking", show_ranking)
  router.read("GET /comparison", compare)
  router.read("GET /disagreements", list_disagreements)
  router.read("GET /sole-links", list_sole_links)
}
