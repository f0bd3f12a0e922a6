import server/scenarios
import ./scenes { add_partner, operator, with_server }

test "an operator changes the policy, and partners read it" with scenarios {
  with_server(() => {
    olga = operator()
    optics = add_partner(olga, "north", "optics")
    expect optics.client.get("/policy").int_at("half_life_days") == 14
    expect optics.client.patch("/policy", `{"half_life_days":7}`).status() == 403
    expect olga.patch("/policy", `{"half_life_days":0}`).status() == 400
    expect olga.patch("/policy", `{"far_advantage_percent":400}`).status() == 400
    expect olga.patch("/policy", `{"half_life_days":7}`).status() == 200
    expect optics.client.get("/policy").int_at("half_life_days") == 7
  })
}

test "the warning is a whole number of hours, up to a week" with scenarios {
  with_server(() => {
    olga = operator()
    for hours in ["-1", "169", "1.5", "null"] {
      expect olga.patch("/policy", "\{\"warning_hours\":{hours}}").status() == 400
    }

    expect olga.get("/policy").int_at("warning_hours") == 12
    for hours in [168, 0] {
      expect olga.patch("/policy", "\{\"warning_hours\":{hours}}").int_at("warning_hours") == hours
    }
  })
}
