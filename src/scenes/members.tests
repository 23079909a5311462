// Signing in, roles, passwords and dismissals. src/scenes/member_origins.tests has the record of
// who added each member.
import json
import random
import tasks
import server/scenarios { TestClient, anonymous, as_user, kill, start, wait }
import ../roles { Role }
import ./office {
  Colleague, Office, demote, disable, hire, log_in, office_with_readme_range, refusal, set_password,
  try_login, with_server,
}

test "a login's reply has the fields that it always had" with scenarios {
  with_server(() => {
    reply = try_login("root", "root password")
    expect reply.body
      == `{"id":"ID","name":"root","role":2,"disabled":false,"invited":false,"guest":false,"unconfirmed":false,"token":"TOKEN"}`
        .replace("ID", reply.text_at("id"))
        .replace("TOKEN", reply.text_at("token"))
  })
}

test "logging out ends just the token that was used" with scenarios {
  with_server(() => {
    Office { analysis, .. } = office_with_readme_range()
    (first, second) = (log_in("ann"), log_in("ann"))
    expect first.post("/logout", "").status() == 204
    expect first.get(analysis).status() == 401
    expect second.get(analysis).status() == 200
  })
}

test "only the administrator manages members" with scenarios {
  with_server(() => {
    Colleague { client: ann, path } = hire("ann", each(Role.analyst, :senior_adviser))
    new = `{"name":"bo","password":"bo password","role":"analyst"}`
    expect anonymous().post("/members", new).status() == 401
    expect ann.post("/members", new).status() == 403
    expect ann.patch(path, `{"role":"administrator"}`).status() == 403
    expect ann.get("/members").status() == 403
    expect log_in("root").get("/members").text_at("items.1.name") == "ann"
    expect log_in("root").patch("/members/nobody", `{"disabled":true}`).status() == 404
  })
}

test "a new role or a dismissal applies at once" with scenarios {
  with_server(() => {
    Colleague { client: ann, path } = hire("ann", :analyst)
    root = log_in("root")
    expect ann.put("/countries/US", `{"quartiles":"irs"}`).status() == 403
    expect root.patch(path, `{"role":"senior_adviser"}`).status() == 200
    expect ann.put("/countries/US", `{"quartiles":"irs"}`).status() == 201
    expect root.patch(path, `{"disabled":true}`).status() == 200
    expect ann.put("/countries/US", `{"quartiles":"irs"}`).status() == 401
    expect root.patch(path, `{"disabled":false}`).status() == 200
    expect log_in("ann").put("/countries/US", `{"quartiles":"irs"}`).status() == 200
  })
}

test "an administrator can be shut out, and let back in as an analyst" with scenarios {
  with_server(() => {
    Office { root, adam, analysis, .. } = office_with_readme_range()
    expect root.client.patch(adam.path, disable).status() == 200
    expect adam.client.get(analysis).status() == 401
    expect refusal(try_login("adam", "adam password")) == "403 shut_out"

    expect root.client.patch(adam.path, `{"disabled":false,"role":"analyst"}`).status() == 200
    returned = log_in("adam")
    expect returned.get(analysis).status() == 404
    expect returned.get("/members").status() == 403
  })
}

test "the first administrator can be demoted for good, and nobody changes themselves"
    with scenarios {
  with_server(() => {
    Office { root, adam, analysis, .. } = office_with_readme_range()
    expect adam.client.patch(root.path, demote).status() == 200
    expect root.client.get(analysis).status() == 404

    kill()
    start([])
    expect adam.client.get("/members").text_at("items.0.role") == "analyst"
    expect log_in("root").get(analysis).status() == 404
    expect refusal(adam.client.patch(adam.path, disable)) == "403 outranked"
    expect refusal(adam.client.patch(adam.path, demote)) == "403 outranked"
  })
}

test "a disabled member who is made an administrator can be enabled" with scenarios {
  with_server(() => {
    Office { root, ann, .. } = office_with_readme_range()
    for body in [disable, `{"role":"administrator"}`, `{"disabled":false}`] {
      expect root.client.patch(ann.path, body).status() == 200
    }

    expect log_in("ann").get("/members").status() == 200
  })
}

test "a start with a new name adds an administrator, and one with a used name changes nobody"
    with scenarios {
  with_server(() => {
    Office { root, adam, .. } = office_with_readme_range()
    expect adam.client.patch(root.path, disable).status() == 200
    for name in ["root", "ann"] {
      start(["ADMIN_NAME={name}", "ADMIN_PASSWORD=another password"])
      expect try_login(name, "another password").status() == 401
    }

    expect refusal(try_login("root", "root password")) == "403 shut_out"
    expect log_in("ann").get("/members").status() == 403

    start(["ADMIN_NAME=rescue", "ADMIN_PASSWORD=rescue password"])
    expect log_in("rescue").patch(adam.path, disable).status() == 200
  })
}

test "a member can replace the password that they were given" with scenarios {
  with_server(() => {
    sent = `{"old_password":"ann password","new_password":"only mine now"}`
    expect hire("ann", :analyst).client.post("/password", sent).status() == 200
    expect anonymous().post("/login", `{"name":"ann","password":"ann password"}`).status() == 401
    expect anonymous().post("/login", `{"name":"ann","password":"only mine now"}`).status() == 200
  })
}

test "a member who is given a new password keeps their reports, and stays disabled if they were"
    with scenarios {
  with_server(() => {
    Office { root, ann, analysis, .. } = office_with_readme_range()
    report = ann.client.get(analysis).body
    expect set_password(root.client, ann.path, "her second password").status() == 204
    expect ann.client.get(analysis).status() == 401
    expect try_login("ann", "ann password").status() == 401
    returned = as_user("ann").with_login(try_login("ann", "her second password"))
    expect returned.get(analysis).body == report

    expect root.client.patch(ann.path, disable).status() == 200
    expect set_password(root.client, ann.path, "her third password").status() == 204
    expect refusal(try_login("ann", "her third password")) == "403 shut_out"
  })
}

test "a retry of setting a password doesn't end the member's new session" with scenarios {
  with_server(() => {
    Office { root, ann, analysis, .. } = office_with_readme_range()
    with_key = root.client.with_header("idempotency-key", "k")
    expect set_password(with_key, ann.path, "her second password").status() == 204
    returned = as_user("ann").with_login(try_login("ann", "her second password"))
    expect refusal(set_password(with_key, ann.path, "her second password")) == "409 already_done"
    expect returned.get(analysis).status() == 200
  })
}

test "only an administrator sets a password, which has to be a good one for someone else"
    with scenarios {
  good = "a good password"
  with_server(() => {
    Office { root, adam, ann, analysis } = office_with_readme_range()
    for bad in ["short", "password123"] {
      expect refusal(set_password(root.client, ann.path, bad)) == "400 bad_password"
    }

    expect set_password(root.client, "/members/nobody", good).status() == 404
    expect refusal(set_password(root.client, root.path, good)) == "403 outranked"
    sue = hire("sue", :senior_adviser)
    for by in [ann, sue] {
      for target in [root, adam, ann, sue] {
        expect refusal(set_password(by.client, target.path, good)) == "403 forbidden"
      }
    }

    for member in [root, adam, ann, sue] { expect member.client.get(analysis).status() == 200 }
    for name in ["root", "adam", "ann", "sue"] {
      expect try_login(name, "{name} password").status() == 200
    }

    expect set_password(root.client, adam.path, good).status() == 204
  })
}

test "a senior adviser's change is saved or refused cleanly, while they're being demoted"
    with scenarios {
  with_server(() => {
    Colleague { client: sue, path } = hire("sue", :senior_adviser)
    root = log_in("root")
    statuses = simulate(only: [], () => tasks.map_index(2, i => {
      if i == 0 {
        root.patch(path, `{"role":"analyst"}`).status()
      } else {
        sue.put("/countries/US", `{"quartiles":"irs"}`).status()
      }
    }))

    outcome = (statuses[0], statuses[1], root.get("/countries/US").status())
    expect outcome == (200, 201, 200) or outcome == (200, 403, 404)
  })
}

test "when two administrators dismiss each other at once, just one succeeds" with scenarios {
  bodies = [each(disable, demote), each(disable, demote)]
  with_server(() => {
    Office { root, adam, .. } = office_with_readme_range()
    rivals = [root, adam]
    statuses = simulate(only: [], () => tasks.map_index(2, i => {
      rivals[i].client.patch(rivals[1 - i].path, bodies[i]).status()
    }))

    expect statuses.count(status => status == 200) == 1
    for i, rival in rivals {
      expect (rival.client.get("/members").status() == 200) == (statuses[i] == 200)
    }
  })
}

test "when three administrators each dismiss the next at once, at least one is left"
    with scenarios {
  body = each(disable, demote)
  with_server(() => {
    Office { root, adam, .. } = office_with_readme_range()
    ring = [root, adam, hire("eve", :administrator)]
    statuses = simulate(only: [], () => tasks.map_index(3, i => {
      ring[i].client.patch(ring[(i + 1) % 3].path, body).status()
    }))

    expect 1 <= statuses.count(status => status == 200) <= 2
    for i in 0..3 {
      expect (ring[(i + 1) % 3].client.get("/members").status() == 200) == (statuses[i] != 200)
    }
  })
}

test "an administrator who is dismissed partway through a request changes nobody" with scenarios {
  (dismissal, refused) = each((disable, 401), (demote, 403))

  // The quicker request is refused in its change. The slower one has its sign-in checked again, and
  // is dropped before its handler starts.
  (sending_time, late_status) = each((400ms, refused), (4s, 503))
  with_server(() => {
    Office { root, adam, ann, analysis } = office_with_readme_range()
    slow = adam.client.with_slow_body(sending_time)
    late_requests = [
      slow.new_request("PATCH", root.path, demote),
      slow.new_request("PATCH", ann.path, disable),
      slow.new_request("POST", "{root.path}/password", `{"password":"adam knows this"}`),
      slow.new_request("PATCH", adam.path, `{"role":"administrator","disabled":false}`),
      slow.new_request(
        "POST",
        "/members",
        `{"name":"eve","password":"eve password","role":"administrator"}`,
      ),
    ]

    statuses = tasks.map_index(late_requests.size + 1, i => {
      if late_requests.get(i) is some(call) { return call.send().status() }
      wait(sending_time / 2)
      root.client.patch(adam.path, dismissal).status()
    })

    expect statuses == List.filled(late_requests.size, late_status) + [200]
    expect root.client.get("/members").int_at("items.size") == 3
    expect ann.client.get(analysis).status() == 200
    expect adam.client.get("/members").status() == refused
  })
}

test "when two administrators set each other's password at once, just one succeeds" with scenarios {
  with_server(() => {
    Office { root, adam, .. } = office_with_readme_range()
    rivals = [root, adam]
    statuses = simulate(only: [], () => tasks.map_index(2, i => {
      set_password(rivals[i].client, rivals[1 - i].path, "a new password").status()
    }))

    expect statuses.count(status => status == 204) == 1
    for i, rival in rivals {
      expect (rival.client.get("/members").status() == 200) == (statuses[i] == 204)
    }
  })
}

test "whoever is using the old password as it's replaced is left with no way in" with scenarios {
  is_changing_it = each(false, true)
  with_server(() => {
    Office { root, ann, analysis, .. } = office_with_readme_range()
    replies = simulate(only: [], () => tasks.map_index(2, i => {
      if i == 0 {
        set_password(root.client, ann.path, "her second password")
      } else if is_changing_it {
        ann.client.post(
          "/password",
          `{"old_password":"ann password","new_password":"a thief's own"}`,
        )
      } else {
        try_login("ann", "ann password")
      }
    }))

    expect replies[0].status() == 204
    if replies[1].status() == 200 {
      expect as_user("ann").with_login(replies[1]).get(analysis).status() == 401
    }

    expect try_login("ann", "a thief's own").status() == 401
    expect try_login("ann", "her second password").status() == 200
  })
}

type Person = root | ann | adam  // in the order that they joined

type Step =
  | patch(by: Person, target: Person, role: Role?, disabled: Bool?)
  | set_password(by: Person, target: Person)
  | log_in(Person)
  | crash

// A generated list of steps is too short and too plain to have one administrator change another.
fn draw_step(edit rng: random.Rng) -> Step {
  (by, target) = (Person.all[rng.below(3)], Person.all[rng.below(3)])
  roles: List<Role?> = [none, :analyst, :senior_adviser, :administrator, :administrator]
  switches: List<Bool?> = [none, true, false, false]
  match rng.below(20) {
    0 => :crash
    1..=6 => :log_in(by)
    7..=9 => :set_password(by, target)
    else => :patch(by, target, roles[rng.below(roles.size)], switches[rng.below(switches.size)])
  }
}

// What the rules say of a member. `client` has their latest token, and `ended` those that were
// taken away.
data ModelMember {
  path: Text,
  client: TestClient,
  role: Role,
  password: Text,
  is_disabled: Bool = false,
  has_session: Bool = true,
  ended: List<TestClient> = [],
}

fn ModelMember.new(member: Colleague, role: Role) -> ModelMember {
  ModelMember {
    path: member.path,
    client: member.client,
    role,
    password: "{member.client.name} password",
  }
}

fn ModelMember.end_session(edit self) {
  if @has_session { @ended.push(@client) }
  @has_session = false
}

// Returns how a request that's only for administrators is refused, if it is.
fn ModelMember.admin_refusal(self) -> Int? {
  if not @has_session { return 401 }
  if @role is not :administrator { return 403 }
  none
}

// Takes the step on the server and in `model`, and compares their answers.
fn take_step(edit model: List<ModelMember>, step: Step) {
  match step {
    :patch(by, target, role, disabled) => {
      var body = json.object()
      if role is some(new) { body = body.put("role", new.name) }
      if disabled is some(new) { body = body.put("disabled", new) }
      changes_self = by == target and (role is not none or disabled is not none)
      expected = model[Int(by)].admin_refusal() else if changes_self { 403 } else { 200 }
      reply = model[Int(by)].client.patch(model[Int(target)].path, body.finish())
      expect reply.status() == expected
      if expected != 200 { return }

      edit member = model[Int(target)]
      member.role = role else member.role
      member.is_disabled = disabled else member.is_disabled
      if member.is_disabled { member.end_session() }
    }
    :set_password(by, target) => {
      password = "{model[Int(target)].password}+"
      expected = model[Int(by)].admin_refusal() else if by == target { 403 } else { 204 }
      reply = set_password(model[Int(by)].client, model[Int(target)].path, password)
      expect reply.status() == expected
      if expected != 204 { return }

      edit member = model[Int(target)]
      expect try_login(target.name, member.password).status() == 401
      member.password = password
      member.end_session()
    }
    :log_in(person) => {
      edit member = model[Int(person)]
      reply = try_login(person.name, member.password)
      expect reply.status() == if member.is_disabled { 403 } else { 200 }
      if member.is_disabled { return }

      member.client = as_user(person.name).with_login(reply)
      member.has_session = true
    }
    :crash => {
      kill()
      start([])
    }
  }
}

test "members have just the access that the administrators last gave them" (seed: u64)
    with scenarios {
  set_time_limit(120s)
  with_server(() => {
    Office { root, adam, ann, analysis } = office_with_readme_range()
    var model: List<ModelMember> = [
      ModelMember(root, :administrator),
      ModelMember(ann, :analyst),
      ModelMember(adam, :administrator),
    ]
    var rng = random.new(seed)
    for _ in 0..80 {
      take_step(edit model, draw_step(edit rng))
      for at, member in model {
        may_read = member.role is not :analyst or at == Int(Person.ann)
        expected = if not member.has_session { 401 } else if may_read { 200 } else { 404 }
        expect member.client.get(analysis).status() == expected
        expect member.client.get("/members").status() == (member.admin_refusal() else 200)
      }

      // There's always an administrator left, who sees everyone as the model has them.
      admin = model.first_where(it => it.admin_refusal() is none) else panic("no administrator")
      listed = admin.client.get("/members")
      for at, member in model {
        expect listed.text_at("items.{at}.role") == member.role.name
        expect listed.json_at("items.{at}.disabled") == "{member.is_disabled}"
      }
    }

    for client in model.flat_map(it => it.ended) { expect client.get(analysis).status() == 401 }
  })
}
