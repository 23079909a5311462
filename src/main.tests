// These tests run the real server on a simulated network, disk and clock. They're about the server
// as a whole: that older data still opens, and that no route leaks an analyst's work or breaks a
// rule. The last three find a new route by themselves. The tests of each feature are in
// src/scenes/.
import server/access_test { Customer }
import server/private_rows { Private }
import server/request_search
import server/rules as server_rules
import server/scenarios { anonymous }
import server/two_worlds
import ./scenes/groups { acme }
import ./scenes/office { hire, log_in, server_settings, with_server }
import ./scenes/reference_data { store_range_2_to_4 }
import ./state { Summary }

const older_report = `{"total_profit_before":0.00,"total_profit_after":0.00,"companies":[],"adjustments":[],"conflicts":[],"searches":[],"comparable_names":{}}`

fn save_older_report() {
  with saved_state.Store = saved_state_disk.open(database) {
    database.change(server_rules.no_caller(), (stored, tx) => {
      heading = Summary { name: "Acme", year: 2025, created_at: tx.now }
      stored.analyses.insert("older", Private(tx.user_id, heading))
      stored.reports.insert("older", Private(tx.user_id, Text(older_report)))
    })

    database.close()
  }
}

// Starts the server on data that has a report from before there was a `submitted`.
fn main_with_older_report() -> u8 {
  save_older_report() catch _ { panic("the report wasn't saved") }
  main()
}

test "a report that was saved with no submitted comes back as it was" with scenarios {
  scenarios.run(main_with_older_report, settings: server_settings, () => {
    expect log_in("root").get("/analyses/older").json_at("report") == older_report
  })
}

fn with_stocked_server(scenario: fn()) {
  with_server(() => {
    store_range_2_to_4(hire("sue", :senior_adviser).client)
    scenario()
  })
}

// What's kept apart here is each analyst's work.
fn set_up_analyst(name: Str) -> Customer {
  (analyst, spare) = (hire(name, :analyst).client, log_in(name))
  store_range_2_to_4(log_in("sue"))  // Staff may have been sent to change it since the last one.
  expect analyst.post("/analyses", acme.replace("Acme", name)).status() == 201
  Customer {
    people: [analyst],
    staff: [log_in("root"), log_in("sue")],
    staff_only: [
      "/members/*",
      "PUT DELETE /countries/*",
      "POST PUT DELETE /comparables/*",
      "PUT DELETE /rule-sets/*",
    ],
    leavers: [(spare, spare.new_request("POST", "/logout", ""))],
  }
}

test "each route keeps analysts apart" with scenarios {
  set_time_limit(5m)
  access_test.run(with_stocked_server, set_up_analyst, [
    :shared_reply("GET /benchmark"),
    :shared_reply("GET /rule-sets"),
    :shared_reply("GET /rule-sets/:id"),
  ])
}

test "no sequence of requests breaks a rule" (seed: request_search.Seed) with scenarios {
  set_time_limit(120s)
  request_search.run(with_stocked_server, seed, set_up_analyst)
}

// Every word of the scene is tried in every input of every route, so this has no reference data,
// and a group that needs none.
test "another analyst can't tell that Ann has made an analysis" with scenarios {
  set_time_limit(120s)
  group = `{"name":"Acme","year":2026,"companies":[{"id":"hq","country":"CH","revenue":1,"costs":1,"principal":true}],"sales":[]}`
  two_worlds.run(with_server, worlds => {
    (ann, bo) = (hire("ann", :analyst).client, hire("bo", :analyst).client)
    _ = worlds.secretly(
      owner: ann,
      outsiders: [bo, anonymous()],
      () => ann.post("/analyses", group),
    )
  })
}
