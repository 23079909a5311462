// Importing comparables by `POST /comparables`.
import tasks
import server/scenarios
import ./office { Office, bad_field, log_in, office_with_readme_range, refusal, with_server }
import ./reference_data { benchmark_for_2026, costs_by_year, distributor, import_comparables }

test "an import saves all of its comparables or none" with scenarios {
  a = (Text("a"), distributor("Alt"))
  b = (Text("b"), distributor("Berg"))
  with_server(() => {
    root = log_in("root")
    expect import_comparables(root, [a, b, a]).text_at("field") == "items[2].id"
    expect import_comparables(root, [a, ("..", distributor("Dots"))]).status() == 400
    expect root.get("/comparables").int_at("items.size") == 0
    expect import_comparables(root, [a, b]).status() == 204
    expect root.get("/comparables").int_at("items.size") == 2
  })
}

test "an import adds or replaces the years that it names, and a PUT replaces them all"
    with scenarios {
  with_server(() => {
    root = office_with_readme_range().root.client
    new_year = import_comparables(root, [
      ("alt", distributor("Alt Handel GmbH", [2027])),
      ("berg", distributor("Berg Vertrieb AG", [2027])),
    ])
    expect new_year.status() == 204
    expect root.get(benchmark_for_2026).json_at("range")
      == `{"lower":2.5000,"median":3.0000,"upper":4.0000}`
    expect costs_by_year(root, "alt") == "2026 1960000.00, 2027 1960000.00"
    expect costs_by_year(root, "berg") == "2026 1950000.00, 2027 1960000.00"

    expect import_comparables(root, [("alt", distributor("Alt AG", [2026], costs: 1_950_000))])
        .status()
      == 204
    expect costs_by_year(root, "alt") == "2026 1950000.00, 2027 1960000.00"
    expect root.get("/comparables/alt").text_at("name") == "Alt AG"

    expect root.put("/comparables/alt", distributor("Alt AG", [2027])).status() == 200
    expect costs_by_year(root, "alt") == "2027 1960000.00"
  })
}

test "an import with no accounts replaces the other fields, and keeps every year" with scenarios {
  with_server(() => {
    root = office_with_readme_range().root.client
    expect import_comparables(root, [("alt", distributor("Alt AG", []))]).status() == 204
    expect root.get("/comparables/alt").text_at("name") == "Alt AG"
    expect costs_by_year(root, "alt") == "2026 1960000.00"
  })
}

test "a new comparable's years stay as they were sent, until it's imported again" with scenarios {
  with_server(() => {
    root = office_with_readme_range().root.client
    expect import_comparables(root, [("new", distributor("New", [2027, 2025], costs: 1))]).status()
      == 204
    expect costs_by_year(root, "new") == "2027 1.00, 2025 1.00"
    expect import_comparables(root, [("new", distributor("New", [2026], costs: 2))]).status() == 204
    expect costs_by_year(root, "new") == "2025 1.00, 2026 2.00, 2027 1.00"
  })
}

test "an item that itself lists 31 years gets 400" with scenarios {
  firm = distributor("New", List.filled_by(31, at => 1996 + at))
  with_server(() => {
    root = office_with_readme_range().root.client
    expect bad_field(import_comparables(root, [("new", firm)])) == "400 items[0].accounts"
  })
}

test "an import that would give a comparable over 30 years changes nothing" with scenarios {
  thirty_years = List.filled_by(30, at => 1997 + at)
  renamed = (Text("berg"), distributor("Berg SE", [2026]))
  with_server(() => {
    root = office_with_readme_range().root.client
    expect root.put("/comparables/alt", distributor("Alt", thirty_years)).status() == 200
    before = root.get("/comparables").body
    refused = import_comparables(root, [renamed, ("alt", distributor("Alt", [2027]))])
    expect refusal(refused) == "422 too_many_years"
    expect refused.text_at("field") == "items[1].accounts"
    expect refused.text_at("message").contains("would make over 30 years")
    expect root.get("/comparables").body == before
    expect import_comparables(root, [renamed, ("alt", distributor("Alt", [2026]))]).status() == 204
  })
}

test "an import leaves years in order, and is refused at the first firm with too many"
    with scenarios {
  with_server(() => {
    root = office_with_readme_range().root.client
    expect root.put("/comparables/alt", distributor("Alt", [2026, 2023], costs: 1)).status() == 200
    expect import_comparables(root, [("alt", distributor("Alt", [2027, 2024], costs: 2))]).status()
      == 204
    expect costs_by_year(root, "alt") == "2023 1.00, 2024 2.00, 2026 1.00, 2027 2.00"

    earlier = distributor("Old", List.filled_by(30, at => 1990 + at))
    refused = import_comparables(root, [("new", earlier), ("costa", earlier), ("berg", earlier)])
    expect bad_field(refused) == "422 items[1].accounts"
    expect root.get("/comparables/new").status() == 404
  })
}

test "two imports of different years at once keep both" with scenarios {
  with_server(() => {
    Office { root, adam, .. } = office_with_readme_range()
    advisers = [root.client, adam.client]
    statuses = simulate(only: [], () => tasks.map_index(2, i => {
      import_comparables(advisers[i], [("alt", distributor("Alt", [2025 + 2 * i]))]).status()
    }))

    expect statuses == [204, 204]
    expect costs_by_year(root.client, "alt") == "2025 1960000.00, 2026 1960000.00, 2027 1960000.00"
  })
}
