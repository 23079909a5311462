// The record of who added each member, and who last set their password.
import json
import random
import server/scenarios { TestClient, kill, start }
import ../roles { Role }
import ./office { disable, hire, log_in, set_password, try_login, with_server }

// The `added_by` and `password_set_by` of a member's JSON, with a dash for one that's left out.
fn origin_in(member: Str) -> Text {
  fields = json.parse(member)
  names = ["added_by", "password_set_by"].map(name => {
    Text(if member.contains("\"{name}\"") { fields.at(name).text() } else { "-" })
  })

  names.join(" ")
}

fn listed_origins(admin: TestClient) -> List<Text> {
  listed = admin.get("/members")
  List.filled_by(listed.int_at("items.size"), at => {
    "{listed.text_at("items.{at}.name")}: {origin_in(listed.json_at("items.{at}"))}"
  })
}

test "every reply about a member says who added them, and who last set their password"
    with scenarios {
  with_server(() => {
    root = log_in("root")
    (ann, adam) = (hire("ann", :analyst), hire("adam", :administrator))
    added =
      adam.client.post("/members", `{"name":"eve","password":"eve password","role":"analyst"}`)
    expect origin_in(added.body) == "adam adam"
    expect set_password(adam.client, ann.path, "adam knows this").status() == 204
    own = `{"old_password":"eve password","new_password":"only mine now"}`
    expect origin_in(log_in("eve").post("/password", own).body) == "adam adam"
    expect origin_in(root.patch(adam.path, disable).body) == "root root"

    kill()
    start([])
    expect listed_origins(root)
      == ["root: - -", "ann: root adam", "adam: root root", "eve: adam adam"]
    expect origin_in(try_login("ann", "adam knows this").body) == "root adam"

    eve_path = "/members/{added.text_at("id")}"
    expect set_password(root, eve_path, "root knows this").status() == 204
    expect listed_origins(root)[3] == "eve: adam root"
  })
}

// What the rules say of where a member came from.
data Traced { name: Text, path: Text, is_admin: Bool, added_by: Text, password_set_by: Text }

test "whoever adds a member or sets their password is on record, and nothing else changes that" (
  seed: u64,
) with scenarios {
  with_server(() => {
    path = "/members/{log_in("root").get("/members").text_at("items.0.id")}"
    var rng = random.new(seed)
    var model: List<Traced> = [
      Traced { name: "root", path, is_admin: true, added_by: "-", password_set_by: "-" },
    ]
    for step in 0..30 {
      (by, at) = (model[rng.below(model.size)], rng.below(model.size))
      (client, target) = (log_in(by.name), model[at])
      may_edit = by.is_admin and by.name != target.name

      // Each password is set to what it was, so that `log_in` still knows it.
      match rng.below(8) {
        0..=2 => {
          name = if rng.below(4) == 0 { target.name } else { "member{step}" }
          is_admin = rng.below(3) > 0
          role: Role = if is_admin { :administrator } else { :analyst }
          new = json.object().put("name", name).put("password", "{name} password")
          reply = client.post("/members", new.put("role", role.name).finish())
          expect (reply.status() == 201) == (by.is_admin and name != target.name)
          if reply.status() == 201 {
            own = "/members/{reply.text_at("id")}"
            model.push(Traced {
              name,
              path: own,
              is_admin,
              added_by: by.name,
              password_set_by: by.name,
            })
          }
        }
        3..=4 => {
          reply = set_password(client, target.path, "{target.name} password")
          expect (reply.status() == 204) == may_edit
          if may_edit { model[at].password_set_by = by.name }
        }
        5 => {
          same = "{by.name} password"
          body = json.object().put("old_password", same).put("new_password", same).finish()
          expect client.post("/password", body).status() == 200
        }
        6 => {
          reply = client.patch(target.path, `{"role":"administrator","disabled":false}`)
          expect (reply.status() == 200) == may_edit
          if may_edit { model[at].is_admin = true }
        }
        else => {
          kill()
          start([])
        }
      }

      expect listed_origins(log_in("root"))
        == model.map(it => "{it.name}: {it.added_by} {it.password_set_by}")
    }
  })
}
