import server/scenarios { anonymous, kill, start }
import ./scenes { operator, shares_body, sign_up, with_server }

test "an operator gives an institution its shares, which survive a crash" with scenarios {
  with_server(() => {
    olga = operator()
    expect olga.put("/institutions/north", shares_body(3)).status() == 201
    kill()
    start([])
    changed = olga.put("/institutions/north", shares_body(5))
    expect changed.status() == 200 and changed.int_at("shares") == 5
  })
}

test "bad shares, bad names and other callers are refused" with scenarios {
  with_server(() => {
    olga = operator()
    expect olga.put("/institutions/north", shares_body(0)).status() == 400
    expect olga.put("/institutions/North", shares_body(1)).status() == 404
    expect sign_up("ann").put("/institutions/north", shares_body(1)).status() == 403
    expect anonymous().put("/institutions/north", shares_body(1)).status() == 401
  })
}
