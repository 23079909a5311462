# Group Margin Adjustments

An HTTP service that derives acceptable profit ranges from comparable firms, and works out year-end
price adjustments along chains of related companies.

Senior advisers store comparable firms, screening rules and each country's method. An analyst submits
a group's accounts and internal sales, and gets a saved report: each company's range, the price
changes that bring outliers to the median, any targets that conflict, and every comparable that was
used or rejected. NOTES.md has the open questions and the finer rules.

## Running it

    stet build
    ADMIN_NAME=root ADMIN_PASSWORD='a long password' tmp/main

It listens on 127.0.0.1:8080 and keeps its data in data/. Set `HOST`, `PORT` or `DATA` to change
those. The two `ADMIN_` settings create the first administrator.

## An example

    TOKEN=$(curl -s 127.0.0.1:8080/login --json '{"name": "root", "password": "a long password"}' |
      sed 's/.*"token":"\([^"]*\)".*/\1/')
    api() { path=$1; shift; curl -s "127.0.0.1:8080$path" -H "Authorization: Bearer $TOKEN" "$@"; echo; }

    api /members --json '{"name": "ann", "password": "her first password", "role": "analyst"}'
    api /countries/DE -X PUT --json '{"quartiles": "inclusive", "years": 3}'
    api /rule-sets/distributors -X PUT --json @example/rule-set.json
    api /comparables --json @example/comparables.json
    api '/benchmark?rule_set=distributors&country=DE&year=2026'
    api /analyses --json @example/group.json

The range is 2.5% to 4%, with a median of 3%. The shop earns 1%, so the price that it pays the hub is
cut by 20,000. That pushes the hub below its range, so the price that the hub pays the factory is cut
by 19,400.

## Routes

| Route | Who | What |
|-|-|-|
| `POST /login` | anyone | `name`, `password`. Returns a bearer `token` |
| `POST /logout`, `POST /password` | any member | The second takes `old_password`, `new_password` |
| `GET`, `POST /members` | administrator | `name`, `password`, and a `role` of `analyst`, `senior_adviser` or `administrator` |
| `PATCH /members/:id` | administrator | `role`, `disabled` |
| `GET /countries`, `/rule-sets`, `/comparables` | any member | Add `/:id` for one |
| `PUT`, `DELETE` on those with `/:id` | senior adviser | See below |
| `POST /comparables` | senior adviser | Adds or replaces up to 1,000 `items` |
| `GET /benchmark?rule_set=&country=&year=` | any member | A range, with the accepted and rejected firms |
| `POST /analyses` | any member | Analyzes a group, and saves the report |
| `GET /analyses`, `GET`, `DELETE /analyses/:id` | author or senior adviser | |
| `GET /healthz` | anyone | |

A list takes `limit` and `from`, which is the last page's `next`. A write can be retried safely under
an `idempotency-key` header. An error has an `error` code, a `message` and often a `field`. Amounts
have two decimal places. A margin is profit as a percentage of revenue, to four places. A report leaves
out a field that doesn't apply, such as a principal's `target`.

**A country** has the `years` of comparables' accounts to pool (1 to 10, and 1 by default), and a way
to find `quartiles`: `inclusive` or `exclusive` as in a spreadsheet, Tukey's `hinges`, or the US `irs`.

**A rule set** has `screens`, which run in order and look only at the pooled years. A rejected firm is
listed with the first `screen` that it failed, and that screen's position, `step`, counting from 0.

| `screen` | Fields | Keeps a firm if |
|-|-|-|
| `activity`, `country` | `allowed` | its own is in the list |
| `independence` | `max_holding` | its largest shareholder has no more than that percentage |
| `revenue` | `min`, `max` | its average yearly revenue is within them. Either can be left out |
| `coverage` | `min_years` | it has accounts for at least that many years |
| `losses` | `max_years` | it made a loss in no more than that many |
| `manual` | `ids`, `reason` | it isn't listed |
| `has_margin` | | it has a margin. This is always added at the end |

**A group's companies** each have a `rule_set` to be tested by, or else `"principal": true`. A
principal isn't tested, and keeps what profit is left. Revenue and costs include internal trade.

**A report's conflicts** name each company that ends outside its range, and the `obstacle`:
- `opposing_targets`: its median would leave one of the listed `partners` out of range, or move one
  off its median.
- `no_workable_price`: no price above zero, on any one of its trades, gives it the median.
- `no_internal_sales`: it doesn't trade with the group.

## What's proved, and what isn't

Proved, for the calculation on any accounts, ranges and trades:
- The group's total profit doesn't change. Each adjustment adds the same amount to one company's
  revenue and another's costs, and nothing else changes their books.
- A company triggers an adjustment only if it's outside its range without it, and then ends less than
  a cent from the median profit. No price is adjusted twice, or falls to zero.
- The companies that have a conflict are exactly those that end outside their range.
- Each firm that's screened is either accepted, or rejected with the first screen that it fails.
- A margin is right to four places. Each quartile and the median lie between the margins on either
  side of their mark.
- Only its author or a senior adviser can have a saved analysis opened, given that sign-in is right.

Proved for every route, and checked again on every write: only senior advisers change the reference
data, and no saved report is edited.

Only tested:
- That an outlier is adjusted when it can be, which price is chosen, and a conflict's obstacle.
- What each screen keeps, which years are pooled, and the exact quartiles of each method.
- Reading a submission, matching each company to its range, and copying the results into the report.
- Sign-in and roles, and that saved data survives crashes, retries and simultaneous requests.
