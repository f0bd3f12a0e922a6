// The routes by which operators divide the machine among institutions.
import json { Json }
import server/http { Request, Response, Staff }
import server/verbs { Verbs }
import ./state { Institution, Name, Shares, database }

pub fn add_routes(edit router: http.Router<Text>) {
  router.write("PUT /institutions/:institution", set_shares)
}

data NewShares is Json { shares: Shares }
data InstitutionView is Json { institution: Text, shares: Int }

fn set_shares(
  caller: Staff<Text>,
  request: Request,
  institution: Name,
  new: NewShares,
) -> Response {
  database.write(request, caller, (state, _) => {
    status: u16 = if state.institutions.has(institution) { 200 } else { 201 }
    state.institutions.put(institution, Institution { shares: new.shares })
    http.json_of(status, InstitutionView { institution, shares: new.shares })
  })
}
