// The routes for the reference data, which every member may read and senior advisers keep.
import error
import format
import json { Json }
import server/http { Request, Response, SignedIn }
import server/store { Table }
import server/verbs { Verbs }
import ./access
import ./comparable { Comparable }
import ./exclusions
import ./imports { Import, import_into }
import ./method { Method }
import ./paging { Page, Wanted }
import ./roles { Senior }
import ./screens { RuleSet }
import ./state { database, State }
import ./tags { check_if_match, tagged }
import ./values { Code, CountryCode }

pub fn add_routes(edit router: http.Router<Text>) {
  router.read("GET /countries", list_countries)
  router.read("GET /countries/:id", show_country)

  // allow(mass-assignment): a senior adviser sets the whole of a method.
  router.write("PUT /countries/:id", save_country)
  router.write("DELETE /countries/:id", delete_country)

  router.read("GET /comparables", list_comparables)
  router.read("GET /comparables/:id", show_comparable)

  // allow(mass-assignment): a senior adviser sets the whole of a comparable.
  router.write("PUT /comparables/:id", save_comparable)
  router.write("DELETE /comparables/:id", delete_comparable)
  router.with(http.Options { max_body: 4 << 20, cpu: 2s }, large => {
    // allow(mass-assignment): a senior adviser sets the whole of each comparable.
    large.write("POST /comparables", import_comparables)
  })

  router.read("GET /rule-sets", list_rule_sets)
  router.read("GET /rule-sets/:id", show_rule_set)

  // allow(mass-assignment): a senior adviser sets the whole of a rule set.
  router.write("PUT /rule-sets/:id", save_rule_set)
  router.write("DELETE /rule-sets/:id", delete_rule_set)
}

// A row's fields, with its id beside them.
data Entry<T> { id: Text, row: format.Flat<T> }
Entry<T: Json> is Json

fn page_of<T: Copy + Owned>(rows: Table<Text, T>, wanted: Wanted) -> Page<Entry<T>> {
  page =
    rows.all().page(wanted.from, wanted.limit, (id, row) => Entry { id, row: format.Flat(row) })
  Page { items: page.items, next: page.next }
}

fn change(
  senior: Senior,
  request: Request,
  make_edit: fn(edit State) -> Response fails error.Error,
) -> Response {
  database.write(request, senior.caller, (state, tx) => {
    access.permit_changing_reference_data(tx)
    make_edit(edit state)
  })
}

fn put<T: Json + Copy + Owned>(edit rows: Table<Text, T>, id: Str, row: T) -> Response {
  status: http.Success = if rows.has(id) { 200 } else { 201 }
  rows.put(id, row)
  tagged(status, row)
}

fn delete<T: Json + Copy + Owned>(
  request: Request,
  edit rows: Table<Text, T>,
  id: Str,
) -> Response {
  if not rows.has(id) { fail error.not_found() }
  check_if_match(request, rows, id)
  rows.remove(id)
  http.empty(204)
}

fn list_countries(_: SignedIn<Text>, request: Request, wanted: Wanted) -> Page<Entry<Method>> {
  database.read(request, state => page_of(state.countries, wanted))
}

fn show_country(_: SignedIn<Text>, id: CountryCode) -> Response {
  tagged(200, error.found(database.state().countries.get(id)))
}

fn save_country(senior: Senior, request: Request, id: CountryCode, method: Method) -> Response {
  change(senior, request, state => {
    check_if_match(request, state.countries, id)
    put(edit state.countries, id, method)
  })
}

fn delete_country(senior: Senior, request: Request, id: CountryCode) -> Response {
  change(senior, request, state => delete(request, edit state.countries, id))
}

fn list_comparables(
  _: SignedIn<Text>,
  request: Request,
  wanted: Wanted,
) -> Page<Entry<Comparable>> {
  database.read(request, state => page_of(state.comparables, wanted))
}

fn show_comparable(_: SignedIn<Text>, id: Code) -> Response {
  tagged(200, error.found(database.state().comparables.get(id)))
}

fn save_comparable(senior: Senior, request: Request, id: Code, firm: Comparable) -> Response {
  change(senior, request, state => {
    check_if_match(request, state.comparables, id)
    put(edit state.comparables, id, firm)
  })
}

// Saves every comparable, or else none of them.
fn import_comparables(senior: Senior, request: Request, sent: Import) -> Response {
  change(senior, request, state => {
    for item in sent.items { check_if_match(request, state.comparables, item.id) }
    import_into(edit state.comparables, sent.items)
    http.empty(204)
  })
}

fn delete_comparable(senior: Senior, request: Request, id: Code) -> Response {
  change(senior, request, state => delete(request, edit state.comparables, id))
}

fn list_rule_sets(_: SignedIn<Text>, request: Request, wanted: Wanted) -> Page<Entry<RuleSet>> {
  database.read(request, state => page_of(state.rule_sets, wanted))
}

fn show_rule_set(_: SignedIn<Text>, id: Code) -> Response {
  tagged(200, error.found(database.state().rule_sets.get(id)))
}

fn save_rule_set(senior: Senior, request: Request, id: Code, rules: RuleSet) -> Response {
  change(senior, request, state => {
    check_if_match(request, state.rule_sets, id)
    exclusions.check_ids(state.comparables, rules)
    put(edit state.rule_sets, id, rules)
  })
}

fn delete_rule_set(senior: Senior, request: Request, id: Code) -> Response {
  change(senior, request, state => delete(request, edit state.rule_sets, id))
}
