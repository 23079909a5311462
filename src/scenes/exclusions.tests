// Saving a rule set whose `manual` screens exclude comparables by id.
import tasks
import server/scenarios { kill, start }
import ./office { Office, example_group, office_with_readme_range, refusal, with_server }
import ./reference_data { benchmark_for_2026, example_rules_and, exclusion }

test "a mistyped exclusion is refused" with scenarios {
  with_server(() => {
    root = office_with_readme_range().root.client
    refused = root.put("/rule-sets/distributors", example_rules_and([exclusion(["alt", "Ehn"])]))
    expect refused.status() == 422
    expect refused.text_at("error") == "unknown_comparable"
    expect refused.text_at("field") == "screens[3].ids"
    expect refused.text_at("message").contains("Ehn")
    expect root.get("/rule-sets/distributors").int_at("screens.size") == 3
  })
}

test "an exclusion still works once its comparable is deleted, but can't be saved again"
    with scenarios {
  range = `{"lower":2.3750,"median":2.7500,"upper":3.2500}`
  rules = example_rules_and([exclusion(["ehn"])])
  with_server(() => {
    root = office_with_readme_range().root.client
    expect root.put("/rule-sets/distributors", rules).status() == 200
    expect root.get(benchmark_for_2026).json_at("range") == range
    expect root.get(benchmark_for_2026).json_at("rejected.0")
      == `{"id":"ehn","screen":"manual","step":3}`

    expect root.delete("/comparables/ehn").status() == 204
    kill()
    start([])
    later = root.get(benchmark_for_2026)
    expect later.json_at("range") == range
    expect not later.json_at("accepted").contains("ehn")
    expect not later.json_at("rejected").contains("ehn")
    expect root.post("/analyses", example_group).status() == 201

    again = root.put("/rule-sets/distributors", rules)
    expect again.status() == 422 and again.text_at("error") == "unknown_comparable"
  })
}

test "a rule set is refused at the first screen that excludes an unknown id, and only then"
    with scenarios {
  // Each is a screen, and the ids in it that no comparable has.
  choices: List<(Text, List<Text>)> = [
    (`{"screen":"activity","allowed":["unheard-of"]}`, []),
    (`{"screen":"country","allowed":["ZZ"]}`, []),
    (exclusion([]), []),
    (exclusion(["ehn", "alt"]), []),
    (exclusion(["ALT", "berg"]), ["ALT"]),
    (exclusion(["horn", "gall", "fabers"]), ["gall", "fabers"]),
  ]

  with_server(() => {
    root = office_with_readme_range().root.client
    for first in choices {
      for second in choices {
        before = root.get("/rule-sets").body
        reply = root.put("/rule-sets/new", example_rules_and([first.0, second.0]))
        unknown = [first.1, second.1]
        if unknown.find_where(ids => not ids.is_empty()) is some(at) {
          expect refusal(reply) == "422 unknown_comparable"
          expect reply.text_at("field") == "screens[{3 + at}].ids"
          expect unknown[at].any(id => reply.text_at("message").contains(id))
          expect root.get("/rule-sets").body == before
        } else {
          expect reply.status() == 201 and root.delete("/rule-sets/new").status() == 204
        }
      }
    }
  })
}

test "an exclusion is saved or refused cleanly, while its comparable is being deleted"
    with scenarios {
  with_server(() => {
    Office { root, adam, .. } = office_with_readme_range()
    statuses = simulate(only: [], () => tasks.map_index(2, i => {
      if i == 0 {
        root.client.delete("/comparables/ehn").status()
      } else {
        adam.client.put("/rule-sets/new", example_rules_and([exclusion(["ehn"])])).status()
      }
    }))

    outcome = (statuses[0], statuses[1], root.client.get("/rule-sets/new").status())
    expect outcome == (204, 201, 200) or outcome == (204, 422, 404)
  })
}
