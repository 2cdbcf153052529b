// The route for asking what a plan would be worth over many hours, before committing to it.
import error
import server/http { Request, SignedIn }
import server/verbs { Verbs }
import ./appraisal { Appraisal }
import ./plan { Known, Plan }
import ./state { database }

// A change to every turbine in every direction takes about 500 KB, or three times that if indented.
const max_plan_bytes = 2 << 20

pub fn add_routes(edit router: http.Router<Text>) {
  // A year on a full plateau takes longer than a request's usual share of the CPU.
  router.with(http.Options { max_body: max_plan_bytes, slow: :finish }, group => {
    group.read("POST /appraisals", appraise_plan)
  })
}

fn appraise_plan(caller: SignedIn<Text>, request: Request, plan: Plan) -> Appraisal {
  member = database.members().get(caller.id)
    else fail error.new(401, "sign in to do this", code: "bad_key")
  prospect = database.read(request, state => plan.prospect(Known(state, caller.id, member.name)))

  // This can take seconds, so it runs on another thread while requests are served and days played.
  request.compute(() => appraisal.appraise(member.id, plan.winds, prospect))
}
