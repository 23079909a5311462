// ETags and `If-Match`.
import random
import tasks
import server/scenarios { TestClient, kill, start }
import ./office { Office, example_rules, office_with_readme_range, refusal, with_server }
import ./reference_data {
  benchmark_for_2026, costs_by_year, distributor, example_rules_and, exclusion, import_comparables,
}

fn under(client: TestClient, tag: Str) -> TestClient { client.with_header("if-match", tag) }

const distributors = "/rule-sets/distributors"
const coverage = `{"screen":"coverage","min_years":1}`

test "an edit under an old tag can't undo another's" with scenarios {
  with_server(() => {
    Office { root, adam, .. } = office_with_readme_range()
    old_tag = root.client.get(distributors).header("etag")
    expect adam.client.get(distributors).header("etag") == old_tag

    first = under(root.client, old_tag).put(distributors, example_rules_and([exclusion(["ehn"])]))
    expect first.status() == 200 and first.header("etag") != old_tag
    late = under(adam.client, old_tag)
    expect refusal(late.put(distributors, example_rules_and([coverage])))
      == "412 precondition_failed"
    expect late.put(distributors, example_rules_and([exclusion(["nobody"])])).status() == 412
    expect late.delete(distributors).status() == 412
    expect adam.client.get(benchmark_for_2026).json_at("range")
      == `{"lower":2.3750,"median":2.7500,"upper":3.2500}`

    kill()
    start([])
    expect under(adam.client, first.header("etag")).put(distributors, example_rules).status() == 200
  })
}

test "of two edits at once under one tag, just one is saved" with scenarios {
  edits = [example_rules_and([exclusion(["ehn"])]), example_rules_and([coverage])]
  with_server(() => {
    Office { root, adam, .. } = office_with_readme_range()
    tag = root.client.get(distributors).header("etag")
    advisers = [under(root.client, tag), under(adam.client, tag)]
    replies = simulate(only: [], () => {
      tasks.map_index(2, i => advisers[i].put(distributors, edits[i]))
    })

    expect replies.map(it => it.status()).sorted() == [200, 412]
    expect replies.first_where(it => it.status() == 200)?.body == root.client.get(distributors).body
  })
}

test "an import or a deletion outdates just its own item's tag" with scenarios {
  with_server(() => {
    root = office_with_readme_range().root.client
    (alt, costa) = (root.get("/comparables/alt"), root.get("/comparables/costa"))
    expect import_comparables(root, [("alt", distributor("Alt Handel GmbH", [2027]))]).status()
      == 204
    expect under(root, alt.header("etag")).put("/comparables/alt", alt.body).status() == 412
    expect under(root, costa.header("etag")).put("/comparables/costa", costa.body).status() == 200

    germany = root.get("/countries/DE")
    expect root.delete("/countries/DE").status() == 204
    expect under(root, germany.header("etag")).put("/countries/DE", germany.body).status() == 412
    expect root.put("/countries/DE", germany.body).status() == 201
  })
}

test "an import with If-Match has to match every comparable that's sent" with scenarios {
  both: List<(Text, Text)> = [
    ("alt", distributor("Alt", [2027])),
    ("berg", distributor("Berg", [2027])),
  ]
  with_server(() => {
    root = office_with_readme_range().root.client
    (alt, berg) = (root.get("/comparables/alt"), root.get("/comparables/berg"))
    expect import_comparables(under(root, alt.header("etag")), both).status() == 412
    expect root.get("/comparables/alt").body == alt.body
    expect root.get("/comparables/berg").body == berg.body

    tags = "{alt.header("etag")},{berg.header("etag")}"
    expect import_comparables(under(root, tags), both).status() == 204
    expect costs_by_year(root, "alt") == "2026 1960000.00, 2027 1960000.00"
    expect costs_by_year(root, "berg") == "2026 1950000.00, 2027 1960000.00"

    expect import_comparables(under(root, "*"), [("new", distributor("New"))]).status() == 412
    expect root.get("/comparables/new").status() == 404
  })
}

test "a 412 comes after a 400 and before a 422, and none of them changes a rule set"
    with scenarios {
  with_server(() => {
    root = office_with_readme_range().root.client
    before = root.get(distributors)
    (outdated, current) = (under(root, `"old"`), under(root, before.header("etag")))
    for (writer, id, expected) in [
      (outdated, "no body", 400),
      (outdated, "nobody", 412),
      (current, "nobody", 422),
    ] {
      expect writer.put(distributors, example_rules_and([exclusion([id])])).status() == expected
      after = root.get(distributors)
      expect after.body == before.body and after.header("etag") == before.header("etag")
    }
  })
}

test "an analysis has no tag, and ignores If-Match" with scenarios {
  with_server(() => {
    Office { ann, analysis, .. } = office_with_readme_range()
    expect ann.client.get(distributors).contains("etag")
    expect not ann.client.get(analysis).contains("etag")
    expect under(ann.client, `"old"`).delete(analysis).status() == 204
  })
}

test "If-Match is read as HTTP says, and other conditions alone are still ignored" with scenarios {
  with_server(() => {
    root = office_with_readme_range().root.client
    germany = root.get("/countries/DE")
    tag = germany.header("etag")
    for (sent, expected) in [
      (Text("*"), 200),
      ("\"other\", {tag}", 200),
      ("W/{tag}", 412),
      (tag.replace("\"", ""), 412),
    ] {
      expect under(root, sent).put("/countries/DE", germany.body).status() == expected
    }

    expect under(root, "*").put("/countries/FR", germany.body).status() == 412
    expect root.with_header("if-none-match", "*").put("/countries/DE", germany.body).status() == 200
    expect root.with_header("if-none-match", tag).get("/countries/DE").status() == 200
  })
}

test "a retried edit gets its first reply and tag, and undoes nothing" with scenarios {
  with_server(() => {
    root = office_with_readme_range().root.client
    writer = under(root, root.get(distributors).header("etag")).with_header("idempotency-key", "k")
    first = writer.put(distributors, example_rules_and([coverage]))
    later = root.put(distributors, example_rules_and([exclusion(["ehn"])]))
    retry = writer.put(distributors, example_rules_and([coverage]))
    expect retry.status() == 200 and retry.header("etag") == first.header("etag")
    expect root.get(distributors).body == later.body
  })
}

// A place for an item, and what may be saved there. Some of the rule sets differ only in order.
data Slot { path: Text, bodies: List<Text> }

fn reference_slots() -> List<Slot> {
  methods: List<Text> = [`{"quartiles":"irs"}`, `{"quartiles":"irs","years":2}`]
  firms: List<Text> = [
    distributor("A", [2026]),
    distributor("A", [2027]),
    distributor("B", [2027, 2026]),
  ]
  rules = [exclusion(["alt", "ehn"]), exclusion(["ehn", "alt"]), coverage].map(
    screen => example_rules_and([screen])
  )
  [
    Slot { path: "/countries/US", bodies: methods },
    Slot { path: "/countries/FR", bodies: methods },
    Slot { path: "/comparables/a", bodies: firms },
    Slot { path: "/comparables/b", bodies: firms },
    Slot { path: "/rule-sets/a", bodies: rules },
    Slot { path: "/rule-sets/b", bodies: rules },
  ]
}

// An item as a reader finds it.
data Seen { body: Text, tag: Text }

fn look_at(client: TestClient, path: Str) -> Seen? {
  reply = client.get(path)
  if reply.status() == 404 { none } else { Seen { body: reply.body, tag: reply.header("etag") } }
}

// This doesn't know how a tag is made.
test "a write is saved only if the item is as its writer saw it, and only then does a tag change" (
  seed: u64,
) with scenarios {
  set_time_limit(120s)
  slots = reference_slots()
  with_server(() => {
    root = office_with_readme_range().root.client
    var rng = random.new(seed), earlier = List.filled(slots.size, List<Seen>())
    var before = slots.map(it => look_at(root, it.path))
    for _ in 0..120 {
      at = rng.below(slots.size)
      (path, body) = (slots[at].path, slots[at].bodies[rng.below(slots[at].bodies.size)])
      seen: Seen? = earlier[at].get(rng.below(earlier[at].size + 1))
      writer = if seen is some(it) { under(root, it.tag) } else { root }
      (exists, is_outdated) = (before[at] is not none, seen is not none and seen != before[at])
      var may_change = not is_outdated
      match rng.below(10) {
        0 => {
          kill()
          start([])
          may_change = false
        }
        1 => expect writer.delete(path).status()
          == if not exists { 404 } else if is_outdated { 412 } else { 204 }
        2..=4 if path.strip_prefix("/comparables/") is some(id) => expect import_comparables(
          writer,
          [(id, body)],
        ).status() == if is_outdated { 412 } else { 204 }
        else => {
          reply = writer.put(path, body)
          expect reply.status() == if is_outdated { 412 } else if exists { 200 } else { 201 }
          if not is_outdated {
            expect look_at(root, path) == Seen { body: reply.body, tag: reply.header("etag") }
          }
        }
      }

      after = slots.map(it => look_at(root, it.path))
      for i, now in after { expect now == before[i] or (i == at and may_change) }
      if after[at] is some(now) {
        expect earlier[at].all(it => (it.tag == now.tag) == (it.body == now.body))
        earlier[at].push_unique(now)
      }

      before = after
    }
  })
}
