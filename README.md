# Group Margin Adjustments

Companies in one group sell to each other, and their advisers have to show that each earns about what an
independent firm would. This HTTP service works out the acceptable range of profit margins, and the
year-end price changes that bring companies inside it. Those changes move profit within the group, and
never alter its total. A company that's still outside its range is reported as a *conflict*.

- A **comparable** is an independent firm whose accounts are stored here. A *rule set* screens out the
  unsuitable ones, and the middle half of the remaining margins is the **range**. A *margin* is profit
  as a percentage of revenue.
- A **principal** is a company in the group that isn't tested against a range, and keeps whatever profit
  is left. Every other company is tested, and one that's outside its range is an *outlier*.
- A **trade** is all of the year's sales from one company to another. Their total is its *price*. An
  outlier is brought to the median of its range by changing a price, which may make its partner an
  outlier in turn.

Senior advisers keep the comparables, the rule sets and each country's method. An analyst submits a
group's accounts and internal sales, and gets a saved report.

## An example

Build and start the server from this folder. It creates the administrator `root`, who may use every route.

    stet build
    ADMIN_NAME=root ADMIN_PASSWORD='a long password' tmp/main

In a second terminal, in the same folder, sign in and store Germany's method, a rule set and eight
comparables. Then submit a group. This needs curl 7.82 or later.

    TOKEN=$(curl -s 127.0.0.1:8080/login --json '{"name": "root", "password": "a long password"}' |
      sed 's/.*"token":"\([^"]*\)".*/\1/')
    api() { route=$1; shift; curl -s "127.0.0.1:8080$route" -H "Authorization: Bearer $TOKEN" "$@"; echo; }

    api /countries/DE -X PUT --json '{"quartiles": "inclusive", "years": 3}'
    api /rule-sets/distributors -X PUT --json @example/rule-set.json
    api /comparables --json @example/comparables.json
    api /analyses --json @example/group.json

In that group, a factory sells to a hub, which sells to a shop. The factory is the principal, and the
others have a range of 2.5% to 4%, with a median of 3%. This is the part of the last reply's `report`
that an analyst acts on:

    "adjustments": [
      {"triggered_by": "shop", "margin_when_tested": 1.0000, "follows": [],
       "seller": "hub", "buyer": "shop",
       "price_before": 800000.00, "change": -20000.00, "price_after": 780000.00},
      {"triggered_by": "hub", "margin_when_tested": 0.5128, "follows": ["shop"],
       "seller": "factory", "buyer": "hub",
       "price_before": 700000.00, "change": -19400.00, "price_after": 680600.00}
    ],
    "conflicts": []

The shop earns 1%, so the hub should credit it 20,000. That pushes the hub below its range, so the
factory should credit the hub 19,400. There are no conflicts, which means that every tested company ends
in range.

A group can also limit its prices, and share an adjustment among several trades:

    api /analyses --json @example/shared-group.json

There a depot needs 1,600,000 off its costs. The mill's share would be about half, but stops at its
limit of 5%, which is 400,000. The works' price is cut by the other 1,200,000. Without that group's
`"allocation": "pro_rata"`, neither trade could take it all, and the depot would get a conflict.

## Reference

NOTES.md has the rules that must always hold, and the finer ones, such as ties and limits on size.

| Route | Who | What |
|-|-|-|
| `POST /login` | anyone | Takes `name` and `password`, and returns a bearer `token` |
| `POST /logout` | any member | Ends the token that's used |
| `POST /password` | any member | Takes `old_password` and `new_password` |
| `GET`, `POST /members` | administrator | A new one has a `name`, a `password` and a `role` |
| `PATCH /members/:id` | administrator | Sets another member's `role` or `disabled`. One's own get 403 `outranked` |
| `POST /members/:id/password` | administrator | Sets another member's `password`, and ends all their tokens |
| `GET /countries`, `/rule-sets`, `/comparables` | any member | Lists them. Add `/:id` for one |
| `PUT`, `DELETE` on those with `/:id` | senior adviser | Replaces or removes a whole item |
| `POST /comparables` | senior adviser | Imports up to 1,000 `items`, each a comparable with its `id` |
| `GET /benchmark?rule_set=&country=&year=` | any member | Shows a range, with the accepted and rejected firms |
| `POST /analyses` | any member | Analyzes a group, and saves the report |
| `GET /analyses`, `GET`, `DELETE /analyses/:id` | author or senior adviser | Lists, shows or removes them |
| `GET /healthz` | anyone | Says that the server is up |

The roles are `analyst`, `senior_adviser` and `administrator`, and each may do all that the ones before
it may. A list takes `limit`, from 1 to 200, and `from`, which is the last page's `next`. An error has
an `error` code, a `message` and often a `field`. Amounts have two decimal places, and percentages have
four.

For a day, a write can be retried safely under an `idempotency-key` header. A retried analysis gets its
saved report, or 404 if that has been deleted.

### Comparables, rule sets and countries

| A comparable's field | What it holds |
|-|-|
| `name` | The firm's name |
| `country` | Two capital letters, such as `DE` |
| `activity` | A short code, such as `distribution` |
| `largest_holding` | The percentage of the firm that its largest shareholder owns |
| `accounts` | Up to 30 different years, each with its `year`, `revenue` and `costs` |

**An import** saves all of its comparables or none. For one that's stored, it adds or replaces the years
that are sent, keeps the others, and leaves them in order of year. The other fields are replaced. If
that would make over 30 years, it gets 422 `too_many_years`, and the `field` is the first such item's,
as in `items[1].accounts`. To remove a year, use `PUT`.

**A rule set** has `screens`, which run in order and look only at the pooled years. A rejected firm is
listed with the first `screen` that it failed, and that screen's position, `step`, counting from 0.

| `screen` | Fields | Keeps a firm if |
|-|-|-|
| `activity`, `country` | `allowed` | its own is in the list |
| `independence` | `max_holding` | its largest shareholder has no more than that percentage |
| `revenue` | `min`, `max` | its average yearly revenue is within them. Either can be left out |
| `coverage` | `min_years` | it has accounts for at least that many years |
| `losses` | `max_years` | it made a loss in no more than that many |
| `manual` | `ids`, `reason` | it isn't listed |
| `has_margin` | | it has a margin. This is always added at the end |

Saving a rule set gets 422 `unknown_comparable` if a `manual` screen lists an id that isn't exactly a
stored comparable's. The `field` is the first such screen's, and the message names the id. A listed
comparable can still be deleted, and the stored rule set goes on working. Activities and countries
aren't checked.

**A country** has the `years` of comparables' accounts to pool (1 to 10, and 1 by default), and a way to
find `quartiles`: `inclusive` or `exclusive` as in a spreadsheet, Tukey's `hinges`, or the US `irs`.

**To keep from undoing another's edit,** send back the `ETag` from a `GET` or `PUT` of one of these
items, as `If-Match`. The tag changes just when the item's content does. A `PUT` or `DELETE` whose tag
doesn't match gets 412 `precondition_failed`, and so does a `PUT` if the item is gone. An import gets
412 unless the header matches every comparable that's sent, so list all their tags, separated by commas.
A write without the header isn't checked.

### A group

A group has a `name`, a `year`, `companies` and `sales`. A company has an `id`, a `country`, `revenue`
and `costs`, which include internal trade, and either a `rule_set` or `"principal": true`. A sale has a
`seller`, a `buyer` and an `amount`. A group may also have the three fields below, and a sale may have
its own `max_change`.

**`max_change`** is how far a sale's price may rise or fall, as a percentage of its amount from 0 to
1,000, rounded down to the cent. The group's applies to sales that have none. An unlimited sale may rise
by any amount, and no sale falls by more than its amount. A trade may move by the sum of what its sales
may. A sale whose `max_change` is 0 is *fixed*, and doesn't count in the *size* by which trades are
compared.

**`allocation`** is `largest` by default. An outlier then changes the largest trade that can give it the
median, of those that lead toward a principal. With `pro_rata`, it first tries sharing among all of
those:
- It starts with its purchases or its sales, whichever have the largest of those trades, and turns to
  the other side only when the first can move no further.
- A side's shares are in proportion to size. One that reaches a limit stops there, and the others share
  the excess. They're rounded toward zero, and the cents left over go to the largest remainders.

If that fails, or to avoid another's conflict, an outlier may use its partners' *room*. That means
changing one trade with a partner who would be in range afterward. Failing that, with `pro_rata`, it
shares among all its trades that aren't wholly fixed, if every partner whose figures change would be in
range. No smaller set of trades is tried, and both ways leave out partners that have triggered an
adjustment. An outlier that can't reach its median isn't adjusted at all.

**`min_share`** is an amount, 0 by default, that spares analysts the smallest credit notes. Each share
that's less than it, ignoring its sign, is added to that of its side's largest trade. So with a
`min_share` of 5,000, shares of -800,000, -799,000 and -1,000 become -801,000 and -799,000. A small
share stays if the largest trade can't take it, and an adjustment of one trade is made whatever its
amount.

### A report

The reply has the analysis's `id`, `author`, `name`, `year` and `created_at`, and the `report`. That
leaves out any field that doesn't apply, such as a principal's `target`.

| A report's field | What it holds |
|-|-|
| `adjustments` | An entry for each changed trade. `follows` names those whose adjustments had reached the company. It shows `lowest_price` if any of the trade's sales is limited, and `highest_price` if they all are |
| `conflicts` | Each `company` that ends outside its range, with its `obstacle`. `limited` lists those with whom it has a limited sale |
| `companies` | Each one's `target`, and its figures `before` and `after`, with a `standing` of `below`, `within` or `above` |
| `total_profit_before`, `total_profit_after` | The group's profit |
| `searches`, `comparable_names` | The comparables that were accepted and rejected for each range |
| `submitted` | The whole group, in its order and with its defaults. Send it to `POST /analyses` to run it against the reference data that's stored then. Older reports have none |

A trade has a *workable price* if the price that gives the company its median, to the nearest cent, is
above zero, is within the trade's limits, and leaves both sides' amounts within theirs. A conflict
judges each trade from its adjusted price, and has one of these obstacles:
- `opposing_targets`: it has a workable price with each of the listed `partners`, but that would leave
  the partner out of range, or move one that has been brought to its median.
- `price_limits`: none of its trades has one, and only `max_change` stops one of them from having one
  or, with `pro_rata`, stops all of them together from reaching the median.
- `no_workable_price`: none of its trades has one, and that isn't just because of `max_change`.
- `no_internal_sales`: it doesn't trade with the group.

The company may have begun inside its range, and other prices may exist that would clear its conflict.

## For administrators

The server listens on 127.0.0.1:8080 and keeps its data in data/. Set `HOST`, `PORT` or `DATA` to change
those. **Back up the data before an upgrade,** since an earlier release may not open it afterward.

Nobody can sign up, so add each member yourself:

    api /members --json '{"name": "ann", "password": "her first password", "role": "analyst"}'

**If no administrator can sign in,** restart the server on the same data, with an `ADMIN_NAME` that no
member has and a new `ADMIN_PASSWORD`. That adds another administrator, who can change all the others. A
name that's in use changes nothing, so the settings never restore a role or reset a password.

**An administrator knows the passwords that they set,** and can sign in with one until its member
replaces it. So every reply that shows a member has `added_by`, the name of the administrator who added
them, and `password_set_by`, the last one who set their password. A member's own change alters neither,
since whoever knew the password could have made it. A field is left out if it isn't known, as for
members from the `ADMIN_` settings, or from before these fields were kept.

**To dismiss an administrator:**
1. Disable them, and then save every page of `GET /members`. Do that before you set any password, which
   overwrites `password_set_by`.
2. Mark each member who has their name in either field. They could have signed in as any of those, so
   also mark each member who has a marked member's name in either field, and go on until there are no
   more. Follow every marked member, whatever their role is now.
3. Disable each marked member who isn't a real colleague. Give the others a new password, and check
   their roles.
4. Read the list again, and repeat for anyone who was added or changed in the meantime.

Treat a member with no `password_set_by` as marked, unless you know who set it. Only the last password
is on record, so someone who signed in as another administrator can use a third to hide that. So also
check that each remaining administrator is a real colleague who can still sign in, and mark any that
isn't or can't.

## What's proved, and what's only tested

A rule here is proved for every input, unless it's said to be tested. The proofs don't rule out a panic
or a request that runs out of time, and they trust the store to return what was saved. They don't cover
reading a request or writing a reply, so the JSON, the codes of refusals and a report's limit of 40 MB
are only tested. So is surviving crashes, retries and simultaneous requests.

**Ranges**
- A search lists every stored comparable once. A firm is accepted with its pooled margin if it passes
  every screen, and is otherwise rejected with the `step` of the first that it fails. The names that are
  shown for screens and comparables are only tested.
- A company's range, or a benchmark's, is what its own country's method makes of just the firms that its
  own rule set accepts over that country's years. Quartiles follow their definitions, to four places.
  How many comparables each method needs is only tested.
- Each margin is right to four places. A company is `within` its range just when that margin is, or its
  profit is less than a cent from the median. It's never called `below` or `above` unless its exact
  margin is.

**Which groups get a report**
- A group gets none if an id is used twice, a sale isn't between two of its companies, a company's
  internal sales or purchases exceed its accounts, or a tested company has no revenue.
- Any other group is analyzed, if each tested company has a stored method, a stored rule set and enough
  comparables, and the number of companies times the number of comparables is at most 300,000. That a
  larger group is accepted if it shares searches is only tested.
- A report's `submitted` is the group that was analyzed. That sending it again gives an equal report is
  only tested.

**Adjustments**
- A report opens with the submitted accounts. Each entry adds the same amount to one company's revenue
  and another's costs, and nothing else changes their figures, so the total profit stays the same.
- Each `price_before` is the total of sales that were submitted. No price is adjusted twice, falls to
  zero or leaves its limits, and a wholly fixed trade never changes. `lowest_price` and `highest_price`
  are those limits, and are shown just when they apply.
- A company triggers an adjustment only if it would otherwise be outside its range. It then ends less
  than a cent from the median profit.
- Effects are passed along to the principals. That is, the companies that are connected to a principal
  by trades that aren't wholly fixed can be lined up so that each tested one trades with someone ahead
  of it. One is left out of range only if it had no workable price with anyone ahead of it.
- The choices are only tested, against a slow model. They are the order of the line-up, a trade's size,
  which prices change, how large each share is, the order of the entries, and all of the plan for
  companies that aren't connected to a principal. That `follows` has no repeats is also only tested.
- The step that uses partners' room leaves in range every company whose figures it changes. That a
  report goes through that step, and shares whenever it can, is only tested.
- The step that moves small shares keeps a side's total. Only a share under `min_share` moves, whole and
  to the largest trade, and one stays elsewhere only if that trade can't take it. Which ones move when
  they don't all fit is only tested, and so is giving that step the right figures.

**Conflicts**
- The companies that have a conflict are exactly those that end outside their range. That none is listed
  twice is only tested.
- A conflict's `partners` and `limited` are right, and it says `opposing_targets` or `no_internal_sales`
  just when that's true. Choosing between the other two obstacles is only tested.
- No company is left out of range while it has a workable price with a principal, or with a partner that
  has room and hasn't triggered an adjustment. This rule and the one above judge a trade from its
  adjusted price, and finding that is only tested.
- It's only tested that a lone outlier causes no conflict, if one change of price would bring it to its
  median and leave everyone in range, or with `pro_rata`, if sharing among all its trades would. Nothing
  shows that a plan has the fewest conflicts possible.

**Stored data and access.** These trust sign-in to find the right member and role, which is only tested,
as is accepting a valid write. "Senior adviser" includes administrators.
- Only senior advisers change the comparables, the rule sets and the methods.
- A rule set is added or changed only if each id that it excludes is a stored comparable's. Refusing one
  that's put back unchanged, after such a comparable was deleted, is only tested.
- The step that stores an import never removes or changes a year that it doesn't name, and if it
  succeeds, it has stored all those that it does. The rest of what an import does is only tested.
- Tags and `If-Match` are only tested. The limit of 10,000 comparables isn't proved, but is checked on
  every write.
- A saved analysis is never edited. It's saved in its author's name, with its report, and only they or a
  senior adviser can open or remove it. Showing and deleting refuse another analyst just as if it didn't
  exist, timing aside. That the list and the other replies give nothing away is only tested.
- A member's role, password or `disabled` is changed only by someone else, who is an enabled
  administrator at that moment, so an administrator is always left. This trusts the library to edit just
  the member that it's asked to, and leaves out `POST /password` and the `ADMIN_` settings. That the
  change is made, and that the member loses what was taken away, is only tested.
- An administrator who adds a member is saved as both `added_by` and `password_set_by`, and one who sets
  a password as the second. `added_by` never changes. That nothing else alters `password_set_by` is only
  tested.
