// The route for asking what a plan would be worth over many hours, before committing to it.
import server/http { Request, SignedIn }
import server/verbs { Verbs }
import ./appraisal { Appraisal }
import ./plan { Plan }
import ./state { database }

pub fn add_routes(edit router: http.Router<Text>) { router.read("POST /appraisals", appraise_plan) }

fn appraise_plan(caller: SignedIn<Text>, request: Request, plan: Plan) -> Appraisal {
  member = caller.id
  prospect = database.read(request, state => plan.prospect(state, member))

  // This can take seconds, so it runs on another thread while requests are served and days played.
  request.compute(() => appraisal.appraise(member, plan.winds, prospect))
}
