// These tests run the real server on a simulated network, disk and clock.
import server/scenarios { TestClient, anonymous, as_user, kill, start }

const server_settings: List<Text> = ["ADMIN_NAME=root", "ADMIN_PASSWORD=root password"]

fn with_server(scenario: fn()) { scenarios.run(main, settings: server_settings, scenario) }

fn log_in(name: Str) -> TestClient {
  as_user(name)
    .with_login(anonymous().post("/login", "name={name}&password={name}+password", :form))
}

test "a country's method survives a crash" with scenarios {
  with_server(() => {
    root = log_in("root")
    expect anonymous().put("/countries/US", `{"quartiles":"irs"}`).status() == 401
    expect root.put("/countries/us", `{"quartiles":"irs"}`).status() == 404
    expect root.put("/countries/US", `{"quartiles":"guess"}`).status() == 400
    expect root.put("/countries/US", `{"quartiles":"irs"}`).status() == 201

    kill()
    start([])
    expect root.put("/countries/US", `{"quartiles":"irs","years":3}`).status() == 200
  })
}
