import json
import tasks
import server/scenarios { Reply, TestClient, anonymous, as_user, kill, start, wait }
import ./scenes { add_partner, operator, with_server }

fn change(client: TestClient, old_password: Str, new_password: Str) -> Reply {
  body = json.object().put("old_password", old_password).put("new_password", new_password)
  client.post("/password", body.finish())
}

fn enter(path: Str, name: Str, password: Str) -> Reply {
  anonymous().post(path, json.object().put("name", name).put("password", password).finish())
}

fn logs_in(name: Str, password: Str) -> Bool { enter("/login", name, password).status() == 200 }

test "nobody joins under an email address, which a manager couldn't add" with scenarios {
  with_server(() => {
    reply = anonymous().post("/join", `{"name":"ann@example.com","password":"a long password"}`)
    expect reply.status() == 400 and reply.text_at("error") == "bad_name"
  })
}

test "a new password ends all earlier logins, keeps the person's parts and outlasts a restart"
    with scenarios {
  with_server(() => {
    logins = [operator(), operator()]
    optics = add_partner(logins[0], "north", "optics")
    expect logins[0].put("{optics.path}/researchers/olga", "").status() == 204
    parts = logins[0].get("/me").body

    expect change(logins[0], "not her password", "a fresh secret").status() == 403
    for login in logins { expect login.get("/me").status() == 200 }

    changed = change(logins[0], "olga password", "a fresh secret")
    expect changed.status() == 200 and not changed.text_at("token").is_empty()
    olga = as_user("olga").with_login(changed)

    // The settings still have the old password at the restart.
    for is_restarted in [false, true] {
      if is_restarted {
        kill()
        start([])
      }

      for login in logins { expect login.get("/me").status() == 401 }
      expect olga.get("/me").body == parts and optics.client.get("/me").status() == 200
      expect logs_in("olga", "a fresh secret") and not logs_in("olga", "olga password")
    }
  })
}

test "a new password that joining would refuse is refused, and nothing changes" with scenarios {
  with_server(() => {
    optics = add_partner(operator(), "north", "optics").client
    for password in ["", "short", "password", "x".repeat(4_097)[..]] {
      expect enter("/join", "ann", password).status() == 400
      expect change(optics, "optics password", password).status() == 400
    }

    expect optics.post("/password", `{"new_password":"a fresh secret"}`).status() == 400
    expect change(anonymous(), "optics password", "a fresh secret").status() == 401
    expect optics.get("/me").status() == 200 and logs_in("optics", "optics password")
  })
}

test "when two logins change the password at once, just one does" with scenarios {
  with_server(() => {
    (logins, passwords) = ([operator(), operator()], ["the first secret", "the second secret"])
    replies = simulate(
      only: [],
      () => tasks.map_index(2, i => change(logins[i], "olga password", passwords[i])),
    )
    expect replies.count(reply => reply.status() == 200) == 1
    for at, reply in replies {
      expect logs_in("olga", passwords[at]) == (reply.status() == 200)
    }
  })
}

test "whatever fails, the password changes and the logins end together" with scenarios {
  with_server(() => {
    olga = operator()
    reply = simulate(() => change(olga, "olga password", "a fresh secret"))

    // A change whose connection was lost may still be on its way to the disk.
    wait(1m)
    is_changed = logs_in("olga", "a fresh secret")
    if reply.end is :status(200) { expect is_changed }
    expect logs_in("olga", "olga password") != is_changed
    expect olga.get("/me").status() == if is_changed { 401 } else { 200 }
  })
}

test "a repeat of joining, logging in or logging out is handled afresh" with scenarios {
  with_server(() => {
    client = anonymous().with_header("idempotency-key", "the-same-key")
    body = `{"name":"zed","password":"a long password"}`
    expect client.post("/join", body).status() == 200
    expect client.post("/join", body).text_at("error") == "taken"

    logins = [0, 1].map(_ => client.post("/login", body))
    expect logins[0].text_at("token") != logins[1].text_at("token")
    for login in logins {
      zed = as_user("zed").with_login(login).with_header("idempotency-key", "the-same-key")
      expect zed.post("/logout", "").status() == 204 and zed.post("/logout", "").status() == 401
    }
  })
}
