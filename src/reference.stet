// The routes for the reference data, which every member may read and senior advisers keep.
import codec
import error
import format
import json { Json }
import sha256
import server/http { Request, Response, SignedIn }
import server/store { Table }
import server/verbs { Verbs }
import ./access
import ./comparable { Comparable, YearAccounts }
import ./method { Method }
import ./paging { Page, Wanted }
import ./refusals { misfit }
import ./roles { Senior }
import ./screens { RuleSet }
import ./state { database, State }
import ./values { Code, CountryCode }

pub fn add_routes(edit router: http.Router<Text>) {
  router.read("GET /countries", list_countries)
  router.read("GET /countries/:id", show_country)

  // allow(mass-assignment): a senior adviser sets the whole of a method.
  router.write("PUT /countries/:id", save_country)
  router.write("DELETE /countries/:id", delete_country)

  router.read("GET /comparables", list_comparables)
  router.read("GET /comparables/:id", show_comparable)

  // allow(mass-assignment): a senior adviser sets the whole of a comparable.
  router.write("PUT /comparables/:id", save_comparable)
  router.write("DELETE /comparables/:id", delete_comparable)
  router.with(http.Options { max_body: 4 << 20, cpu: 2s }, large => {
    // allow(mass-assignment): a senior adviser sets the whole of each comparable.
    large.write("POST /comparables", import_comparables)
  })

  router.read("GET /rule-sets", list_rule_sets)
  router.read("GET /rule-sets/:id", show_rule_set)

  // allow(mass-assignment): a senior adviser sets the whole of a rule set.
  router.write("PUT /rule-sets/:id", save_rule_set)
  router.write("DELETE /rule-sets/:id", delete_rule_set)
}

// A row's fields, with its id beside them.
data Entry<T> { id: Text, row: format.Flat<T> }
Entry<T: Json> is Json

fn page_of<T: Copy + Owned>(rows: Table<Text, T>, wanted: Wanted) -> Page<Entry<T>> {
  page =
    rows.all().page(wanted.from, wanted.limit, (id, row) => Entry { id, row: format.Flat(row) })
  Page { items: page.items, next: page.next }
}

fn change(
  senior: Senior,
  request: Request,
  make_edit: fn(edit State) -> Response fails error.Error,
) -> Response {
  database.write(request, senior.caller, (state, tx) => {
    access.permit_changing_reference_data(tx)
    make_edit(edit state)
  })
}

// A tag is a hash of the row, so no route has to remember to change it.
fn version_of<T: Json>(row: T) -> http.Version {
  http.Version { tag: codec.hex(sha256.sha256(json.encode(row))) }
}

fn tagged<T: Json>(status: http.Success, row: T) -> Response {
  http.json_of(status, row).header("etag", version_of(row).etag())
}

// Call this in the change that writes the row, so that nobody else can write it in between.
fn check_if_match<T: Json + Copy + Owned>(request: Request, rows: Table<Text, T>, id: Str) {
  if request.header("if-match") is none { return }
  if request.check_preconditions(rows.get(id).map(row => version_of(row))) is not :full {
    fail error.new(412, "it has changed since it was read", code: "precondition_failed")
  }
}

fn save<T: Json + Copy + Owned>(
  request: Request,
  edit rows: Table<Text, T>,
  id: Str,
  row: T,
) -> Response {
  check_if_match(request, rows, id)
  status: http.Success = if rows.has(id) { 200 } else { 201 }
  rows.put(id, row)
  tagged(status, row)
}

fn delete<T: Json + Copy + Owned>(
  request: Request,
  edit rows: Table<Text, T>,
  id: Str,
) -> Response {
  if not rows.has(id) { fail error.not_found() }
  check_if_match(request, rows, id)
  rows.remove(id)
  http.empty(204)
}

fn list_countries(_: SignedIn<Text>, request: Request, wanted: Wanted) -> Page<Entry<Method>> {
  database.read(request, state => page_of(state.countries, wanted))
}

fn show_country(_: SignedIn<Text>, id: CountryCode) -> Response {
  tagged(200, error.found(database.state().countries.get(id)))
}

fn save_country(senior: Senior, request: Request, id: CountryCode, method: Method) -> Response {
  change(senior, request, state => save(request, edit state.countries, id, method))
}

fn delete_country(senior: Senior, request: Request, id: CountryCode) -> Response {
  change(senior, request, state => delete(request, edit state.countries, id))
}

fn list_comparables(
  _: SignedIn<Text>,
  request: Request,
  wanted: Wanted,
) -> Page<Entry<Comparable>> {
  database.read(request, state => page_of(state.comparables, wanted))
}

fn show_comparable(_: SignedIn<Text>, id: Code) -> Response {
  tagged(200, error.found(database.state().comparables.get(id)))
}

fn save_comparable(senior: Senior, request: Request, id: Code, firm: Comparable) -> Response {
  change(senior, request, state => save(request, edit state.comparables, id, firm))
}

data NewComparable { id: Code, firm: format.Flat<Comparable> }
type Batch = List<NewComparable> where it.size <= 1_000, "must have at most 1,000 comparables"
data Import is Json { items: Batch }

spec fn has_accounts(firms: Table<Text, Comparable>, id: Text, accounts: YearAccounts) -> Bool {
  firms.row(id) is some(firm) and firm.accounts.has(accounts)
}

spec fn names_year(items: [NewComparable], id: Text, year: Int) -> Bool {
  any item in items {
    item.id == id and any it in item.firm.value.accounts { it.year == year }
  }
}

fn import_into(edit firms: Table<Text, Comparable>, items: [NewComparable]) {
  // An import never removes or changes a year's accounts that it doesn't name.
  claim every id: Text {
    every it: YearAccounts {
      names_year(items, id, it.year)
        or has_accounts(firms, id, it) == has_accounts(old firms, id, it)
    }
  }

  // It stores all those that it does name.
  claim if succeeds {
    every item in items {
      every it in item.firm.value.accounts { has_accounts(firms, item.id, it) }
    }
  }

  var seen = Set<Text>()
  for at, item in items {
    if seen.has(item.id) {
      fail misfit("items[{at}].id", "is used twice", "duplicate_comparable")
    }

    seen.add(item.id)
    sent = item.firm.value
    firm = match firms.get(item.id) {
      some(stored) => stored.updated_by(sent)
        else fail misfit("items[{at}].accounts", "would make over 30 years", "too_many_years")
      none => sent
    }

    firms.put(item.id, firm)
  }
}

// Saves every comparable, or else none of them.
fn import_comparables(senior: Senior, request: Request, sent: Import) -> Response {
  change(senior, request, state => {
    for item in sent.items { check_if_match(request, state.comparables, item.id) }
    import_into(edit state.comparables, sent.items)
    http.empty(204)
  })
}

fn delete_comparable(senior: Senior, request: Request, id: Code) -> Response {
  change(senior, request, state => delete(request, edit state.comparables, id))
}

fn list_rule_sets(_: SignedIn<Text>, request: Request, wanted: Wanted) -> Page<Entry<RuleSet>> {
  database.read(request, state => page_of(state.rule_sets, wanted))
}

fn show_rule_set(_: SignedIn<Text>, id: Code) -> Response {
  tagged(200, error.found(database.state().rule_sets.get(id)))
}

// A mistyped id would exclude nobody, and so give the wrong range.
fn check_exclusions(state: State, rules: RuleSet) {
  for at, screen in rules.screens {
    :manual(exclusion) = screen else continue
    for id in exclusion.ids {
      if state.comparables.has(id) { continue }

      // The id is a Code, so it's short and safe to log.
      reason = error.any_text("no comparable has the id {id}")
      fail misfit("screens[{at}].ids", reason, "unknown_comparable")
    }
  }
}

fn save_rule_set(senior: Senior, request: Request, id: Code, rules: RuleSet) -> Response {
  change(senior, request, state => {
    // An outdated tag is the first thing to report. Failing after the save undoes it.
    saved = save(request, edit state.rule_sets, id, rules)
    check_exclusions(state, rules)
    saved
  })
}

fn delete_rule_set(senior: Senior, request: Request, id: Code) -> Response {
  change(senior, request, state => delete(request, edit state.rule_sets, id))
}
