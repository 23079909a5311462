// What every scene starts from: the real server, and the advisers' office that uses it.
import json
import server/scenarios { Reply, TestClient, anonymous, as_user }
import ../main
import ../roles { Role }

pub const server_settings: List<Text> = ["ADMIN_NAME=root", "ADMIN_PASSWORD=root password"]

pub fn with_server(scenario: fn()) {
  scenarios.run(main.main, settings: server_settings, scenario)
}

// Everyone's first password is their name and " password".
pub fn log_in(name: Str) -> TestClient {
  as_user(name)
    .with_login(anonymous().post("/login", "name={name}&password={name}+password", :form))
}

pub fn try_login(name: Str, password: Str) -> Reply {
  anonymous().post("/login", json.object().put("name", name).put("password", password).finish())
}

// A member who has logged in. `path` is where an administrator finds them.
pub data Colleague { client: TestClient, path: Text }

// Has the first administrator add a member, who then logs in.
pub fn hire(name: Str, role: Role) -> Colleague {
  body = json.object().put("name", name).put("password", "{name} password").put("role", role.name)
  id = log_in("root").post("/members", body.finish()).text_at("id")
  Colleague { client: log_in(name), path: "/members/{id}" }
}

// Bodies for `PATCH /members/:id`.
pub const disable = `{"disabled":true}`
pub const demote = `{"role":"analyst"}`

pub fn set_password(by: TestClient, member_path: Str, password: Str) -> Reply {
  by.post("{member_path}/password", json.object().put("password", password).finish())
}

const example_comparables: Str = embed "../../example/comparables.json"
pub const example_rules: Str = embed "../../example/rule-set.json"
pub const example_group: Str = embed "../../example/group.json"
pub const example_shared_group: Str = embed "../../example/shared-group.json"

// Root and Adam are administrators, and Ann is an analyst. `analysis` is the path of Ann's.
pub data Office { root: Colleague, adam: Colleague, ann: Colleague, analysis: Text }

// Loads README.md's example, whose range for 2026 is 2.5% to 4%, with a median of 3%.
pub fn office_with_readme_range() -> Office {
  root = log_in("root")
  expect root.put("/countries/DE", `{"quartiles":"inclusive","years":3}`).status() == 201
  expect root.post("/comparables", example_comparables).status() == 204
  expect root.put("/rule-sets/distributors", example_rules).status() == 201
  ann = hire("ann", :analyst)
  Office {
    root: Colleague { client: root, path: "/members/{root.get("/members").text_at("items.0.id")}" },
    adam: hire("adam", :administrator),
    ann,
    analysis: "/analyses/{ann.client.post("/analyses", example_group).text_at("id")}",
  }
}

// As in "403 forbidden".
pub fn refusal(reply: Reply) -> Text { "{reply.status()} {reply.text_at("error")}" }

// As in "400 sales[0].amount".
pub fn bad_field(reply: Reply) -> Text { "{reply.status()} {reply.text_at("field")}" }
