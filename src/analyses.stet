// The routes that submit a group and keep its report.
import error
import format
import json { Json, RawJson }
import server/http { Request, Response, SignedIn }
import server/private_rows { Private }
import server/saved_state { Tx }
import server/verbs { Verbs }
import ./access
import ./group { Group }
import ./paging { Page, Wanted }
import ./report
import ./state { database, State, Summary }

pub fn add_routes(edit router: http.Router<Text>) {
  router.read("GET /analyses", list)
  router.write("DELETE /analyses/:id", delete)
  router.with(http.Options { max_body: 4 << 20, cpu: 10s, memory: 512 << 20 }, large => {
    large.write("POST /analyses", submit)
    large.read("GET /analyses/:id", show)
  })
}

data Heading is Json { id: Text, author: Text, summary: format.Flat<Summary> }
data Analysis is Json { heading: format.Flat<Heading>, report: RawJson }

fn heading(caller: SignedIn<Text>, id: Str, stored: Private<Summary>) -> Heading? {
  Heading { id, author: stored.owner, summary: format.Flat(try access.open(caller, stored)) }
}

// An analysis that the caller may not see gets 404, as if it didn't exist.
fn find(state: State, caller: SignedIn<Text>, id: Str) -> Heading {
  error.found(heading(caller, id, error.found(state.analyses.get(id))))
}

// A report has to fit in one change to the store, and is copied a few times on its way there.
const max_report_bytes = 40_000_000

fn write_report(state: State, group: Group) -> RawJson {
  written = json.encode_raw(report.analyze(state, group))
  if written.text().size > max_report_bytes {
    fail error.new(422, "the report would be over 40 MB", code: "report_too_large")
  }

  written
}

fn submit(caller: SignedIn<Text>, request: Request, group: Group) -> Response {
  // The work is done in a read, so that it sees the reference data at one moment and holds up no
  // other writer.
  written = database.read(request, state => write_report(state, group)) catch e {
    if e.status != 422 { fail e }

    // This may be a retry of a request that was saved before the reference data changed. Failing
    // inside a write lets its idempotency key find the first reply.
    return repeat(caller, request, database.write(request, caller, (_, _) => fail e))
  }

  // The store keeps this reply for retries, so it has only the heading. One with the report might
  // be too large to keep, and would outlast the analysis.
  receipt = database.write(request, caller, (state, tx) => {
    id = tx.new_id()
    summary = Summary { name: group.name, year: group.year, created_at: tx.now }
    state.analyses.insert(id, Private(tx.user_id, summary))
    state.reports.insert(id, Private(tx.user_id, Text(written.text())))
    http.json_of(201, find(state, caller, id))
  })

  if receipt.is_repeat { return repeat(caller, request, receipt) }
  http.json_of(201, Analysis { heading: format.Flat(heading_in(receipt)), report: written })
}

fn heading_in(receipt: Response) -> Heading {
  body = receipt.bytes() else panic("a receipt has no secret")

  // allow(mass-assignment): this server wrote the receipt, and nothing is saved from it.
  json.decode<Heading>(body) catch _ { panic("a receipt is a heading") }
}

// A retry gets the analysis that its first try saved, or 404 if that has been deleted.
fn repeat(caller: SignedIn<Text>, request: Request, receipt: Response) -> Response {
  http.json_of(201, show(caller, request, heading_in(receipt).id)).as_repeat()
}

fn fetch(state: State, caller: SignedIn<Text>, id: Str) -> Analysis {
  found = find(state, caller, id)
  stored = state.reports.get(id) else panic("an analysis is saved with its report")
  text = error.found(access.open(caller, stored))
  written = RawJson.read_json(text) else panic("a report is saved as JSON")
  Analysis { heading: format.Flat(found), report: written }
}

fn show(caller: SignedIn<Text>, request: Request, id: Str) -> Analysis {
  database.read(request, state => fetch(state, caller, id))
}

// The newest comes first.
fn list(caller: SignedIn<Text>, request: Request, wanted: Wanted) -> Page<Heading> {
  database.read(request, state => {
    page = if access.sees_all(caller) {
      rows = state.analyses.all().reversed()
      rows.page(wanted.from, wanted.limit, (id, stored) => heading(caller, id, stored))
    } else {
      rows = state.analyses.all_with_key(it => it.author, caller.id).reversed()
      rows.page(wanted.from, wanted.limit, (id, stored) => heading(caller, id, stored))
    }

    Page { items: page.items, next: page.next }
  })
}

fn permit_removing(state: State, tx: Tx, id: Str) {
  if not access.may_remove(tx, error.found(state.analyses.get(id))) { fail error.not_found() }
}

fn delete(caller: SignedIn<Text>, request: Request, id: Str) -> Response {
  database.write(request, caller, (state, tx) => {
    permit_removing(state, tx, id)
    state.analyses.remove(id)
    state.reports.remove(id)
    http.empty(204)
  })
}

// Proves that an analyst who asks to see or delete another's analysis is refused just as if it
// didn't exist. Nothing calls this. It doesn't use src/access.stet or Role, so that a slip there
// can't change the rule too.
pub fn hides_analysis(edit state: State, caller: SignedIn<Text>, tx: Tx, id: Str) -> ProofOnly<Bool>
    fails nothing {
  claim result

  stored = state.analyses.get(id) else return proof_only(true)
  if stored.owner == caller.id or caller.role > 0 or stored.owner == tx.user_id or tx.role > 0 {
    return proof_only(true)
  }

  before = refusals(state, caller, tx, id)
  state.analyses.remove(id)
  state.reports.remove(id)
  after = refusals(state, caller, tx, id)
  proof_only(before.0 is not none and before.1 is not none and identical(before, after))
}

fn refusals(state: State, caller: SignedIn<Text>, tx: Tx, id: Str) -> (error.Error?, error.Error?) {
  (refusal(() => { _ = fetch(state, caller, id) }), refusal(() => permit_removing(state, tx, id)))
}

fn refusal(attempt: fn() fails error.Error) -> error.Error? {
  attempt() catch e { return e }
  none
}
