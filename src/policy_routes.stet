// The routes that show the policy, and let operators change it.
import server/http { Request, Response, SignedIn, Staff }
import server/verbs { Verbs }
import ./access
import ./policy { Policy }
import ./schedule
import ./state { database }

pub fn add_routes(edit router: http.Router<Text>) {
  router.read("GET /policy", show_policy)
  router.write("PATCH /policy", change_policy)
}

fn show_policy(caller: SignedIn<Text>, request: Request) -> Policy {
  database.read(request, state => {
    access.check_is_partner(state, caller)
    state.policy
  })
}

fn change_policy(caller: Staff<Text>, request: Request, patch: http.Patch<Policy>) -> Response {
  database.write(request, caller, (state, tx) => {
    // allow(mass-assignment): operators are meant to set every field of the policy.
    policy = patch.applied_to(state.policy)
    schedule.set_policy(edit state, policy, state.present_minute(tx.now))
    http.json_of(200, state.policy)
  })
}
