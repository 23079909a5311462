// The routes that submit a group and keep its report.
import error
import format
import json { Json, RawJson }
import server/http { Request, Response, SignedIn }
import server/private_rows { Private }
import server/verbs { Verbs }
import ./access
import ./group { Group }
import ./paging { Page, Wanted }
import ./report
import ./state { database, State, Summary }

pub fn add_routes(edit router: http.Router<Text>) {
  router.read("GET /analyses", list)
  router.write("DELETE /analyses/:id", delete)
  router.with(http.Options { max_body: 4 << 20, cpu: 10s, memory: 512 << 20 }, large => {
    large.write("POST /analyses", submit)
    large.read("GET /analyses/:id", show)
  })
}

data Heading is Json { id: Text, author: Text, summary: format.Flat<Summary> }
data Analysis is Json { heading: format.Flat<Heading>, report: RawJson }

fn heading(caller: SignedIn<Text>, id: Str, stored: Private<Summary>) -> Heading? {
  Heading { id, author: stored.owner, summary: format.Flat(try access.open(caller, stored)) }
}

// An analysis that the caller may not see gets 404, as if it didn't exist.
fn find(state: State, caller: SignedIn<Text>, id: Str) -> Heading {
  error.found(heading(caller, id, error.found(state.analyses.get(id))))
}

// A report has to fit in one change to the store, and is copied a few times on its way there.
const max_report_bytes = 40_000_000

fn write_report(state: State, group: Group) -> RawJson {
  written = json.encode_raw(report.analyze(state, group))
  if written.text().size > max_report_bytes {
    fail error.new(422, "the report would be over 40 MB", code: "report_too_large")
  }

  written
}

fn submit(caller: SignedIn<Text>, request: Request, group: Group) -> Response {
  // The work is done in a read, so that it sees the reference data at one moment and holds up no
  // other writer.
  written = database.read(request, state => write_report(state, group)) catch e {
    if e.status != 422 { fail e }

    // This may be a retry of a request that was saved before the reference data changed. Failing
    // inside a write lets its idempotency key find the first reply.
    return database.write(request, caller, (_, _) => fail e)
  }

  database.write(request, caller, (state, tx) => {
    id = tx.new_id()
    summary = Summary { name: group.name, year: group.year, created_at: tx.now }
    state.analyses.insert(id, Private(tx.user_id, summary))
    state.reports.insert(id, Private(tx.user_id, Text(written.text())))
    http.json_of(201, Analysis { heading: format.Flat(find(state, caller, id)), report: written })
  })
}

fn show(caller: SignedIn<Text>, request: Request, id: Str) -> Analysis {
  database.read(request, state => {
    found = find(state, caller, id)
    stored = state.reports.get(id) else panic("an analysis is saved with its report")
    text = error.found(access.open(caller, stored))
    written = RawJson.read_json(text) else panic("a report is saved as JSON")
    Analysis { heading: format.Flat(found), report: written }
  })
}

// The newest comes first.
fn list(caller: SignedIn<Text>, request: Request, wanted: Wanted) -> Page<Heading> {
  database.read(request, state => {
    page = if access.sees_all(caller) {
      rows = state.analyses.all().reversed()
      rows.page(wanted.from, wanted.limit, (id, stored) => heading(caller, id, stored))
    } else {
      rows = state.analyses.all_with_key(it => it.author, caller.id).reversed()
      rows.page(wanted.from, wanted.limit, (id, stored) => heading(caller, id, stored))
    }

    Page { items: page.items, next: page.next }
  })
}

fn delete(caller: SignedIn<Text>, request: Request, id: Str) -> Response {
  database.write(request, caller, (state, tx) => {
    if not access.may_remove(tx, error.found(state.analyses.get(id))) { fail error.not_found() }
    state.analyses.remove(id)
    state.reports.remove(id)
    http.empty(204)
  })
}
