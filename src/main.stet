// A service that derives acceptable profit ranges from comparable firms, and works out a group's
// year-end price adjustments.
//
// What must never happen, and what stops it:
// - Adjustments change the group's total profit, or a company that's in range triggers one. The
//   claims on `Ledger` rule those out.
// - A price leaves the limits of its sales, or a shared adjustment misses the median. See the
//   claims on `Ledger`, and `Report.keeps_prices_within_limits` in src/report_claims.stet.
// - Moving small shares changes a side's total, or takes the largest trade past its limits. See the
//   claims on `split.move_small_shares`.
// - A company is left out of range and nobody is told, or is told a false reason, or it still has a
//   price that would clear it. See the claims on `conflicts.explain`, and `Outcome.settles` in
//   src/plan_claims.stet.
// - A lone outlier causes a conflict that another of its prices, or sharing among them all, would
//   avoid. That's only tested, in src/plan_drawn.tests.
// - Sharing that uses partners' room leaves one of them out of range. See the claims on
//   `Network.adjust_pro_rata_with_room`.
// - A comparable is dropped without a reason, or a company is tested against another's range. See
//   the claims on `RuleSet.apply` and `benchmarks.for_group`.
// - A report shows anything but what was submitted and worked out. See the claims on
//   `report.analyze`.
// - An import erases accounts that it doesn't name. See the claims on `imports.import_into`.
// - A write with an outdated If-Match undoes another's edit. Each write of the reference data calls
//   `tags.check_if_match`. That's only tested, in src/scenes/tags.tests.
// - An analyst changes the reference data, a rule set is saved with an exclusion that names no
//   stored comparable, or anyone edits a saved report. `State.rules` is proved for every route, and
//   is checked again at each write.
// - An analyst sees another's report, or learns that it exists. See the claim below, and
//   `analyses.hides_analysis`.
// - A member is changed by anyone but an enabled administrator, or no administrator is left. See
//   the claims on `access.edit_member`, and those below.
// - A dismissed member keeps the access that was taken away. That's only tested, in
//   src/scenes/members.tests.
// - An administrator adds a member or sets a password, and leaves no record. See the claims on
//   `access.add_member` and `access.edit_member`, those below, and `State.rules`.

import cores
import settings
import system
import server/auth
import server/config
import server/http
import server/members
import server/private_rows
import server/saved_state
import server/saved_state_disk
import ./access
import ./analyses
import ./benchmarks
import ./membership
import ./reference
import ./roles { Role }
import ./state { database }

// With the claim on `access.open`, no route can look inside an analysis for anyone but its author
// or a senior adviser. That trusts sign-in, and doesn't follow what has already been read.
claim never uses private_rows.read_as except [access.open]

// Editing a member takes one of these permissions, so every route has to use `access.edit_member`.
claim never uses members.allowed_by_app except [access.edit_member]
claim never uses members.as_staff
claim never uses members.as_self

// So the `ADMIN_` settings are the only way to add a member without a record of who did it.
claim never uses members.add_account except [access.add_member, members.add_admin_from_env]

fn add_routes(edit router: http.Router<Text>) {
  membership.add_routes(edit router)
  reference.add_routes(edit router)
  benchmarks.add_routes(edit router)
  analyses.add_routes(edit router)
  router.health("/healthz", () => true)
}

fn sign_in(request: http.SignInRequest) -> auth.SignIn<Text> {
  members.identify_caller(request, database.members())
}

fn main() {
  system.private_file_modes()  // so that this machine's other users can't read what it saves
  host = settings.host("HOST") else "127.0.0.1"
  port = settings.port("PORT") else 8080
  http_config = http.Config {
    max_body: 65_536,
    staff_role: Role.administrator.rank,
    logged_params: ["id"],
  }

  // Check the settings first, since opening the data may upgrade it, and that can't be undone.
  http_config.validate(host)
  with saved_state.Store = saved_state_disk.open(database) {
    members.add_admin_from_env("ADMIN_NAME", "ADMIN_PASSWORD", database, Role.administrator.rank)
    cores.each(config.core_count(port), _ => {
      http.serve(
        host,
        port,
        http_config,
        sign_in,
        http.coded_errors,
        add_routes,
        store: database.upkeep(),
      )
    })
  }
}
