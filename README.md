# Group Margin Adjustments

An HTTP service that derives acceptable profit ranges from comparable firms, and works out year-end
price adjustments along chains of related companies.

Senior advisers store comparable firms, screening rules and each country's method. An analyst submits
a group's accounts and internal sales, and gets a saved report: each company's range, the price
changes that bring outliers to the median, any targets that conflict, and every comparable that was
used or rejected. NOTES.md has the open questions and the finer rules.

## Running it

    stet build
    ADMIN_NAME=root ADMIN_PASSWORD='a long password' tmp/main

It listens on 127.0.0.1:8080 and keeps its data in data/. Set `HOST`, `PORT` or `DATA` to change
those. The two `ADMIN_` settings create the first administrator.

**If no administrator can sign in,** restart the server on the same data, with an `ADMIN_NAME` that no
member has and a new `ADMIN_PASSWORD`. That adds another administrator, who can change all the others.
A name that's in use changes nothing, so the settings never restore a role or reset a password.

**An administrator knows the passwords that they set,** and can sign in with one until its member
replaces it by `POST /password`. So every reply that shows a member has `added_by`, the name of the
administrator who added them, and `password_set_by`, the last one who set their password, by adding them
or later. A member's own change alters neither, since whoever knew the password could have made it. A
field is left out if it isn't known, as for members from the `ADMIN_` settings, or from before these
fields were kept.

**To dismiss an administrator:**
1. Disable them, and then save every page of `GET /members`. Do that before you set any password, which
   overwrites `password_set_by`.
2. Mark each member who has their name in either field. They could have signed in as any of those, so
   also mark each member who has a marked member's name in either field, and go on until there are no
   more. Follow every marked account, whatever its role is now.
3. Disable each marked account that isn't a real colleague's. Give the others a new password, and check
   their roles.
4. Read the list again, and repeat for anyone who was added or changed in the meantime.

Treat a member with no `password_set_by` as marked, unless you know who set it. Only the last password is
on record, so someone who took over another administrator's account can use a third to hide that. So
also check that each remaining administrator is a real colleague who can still sign in, and mark any that
isn't or can't.

## An example

    TOKEN=$(curl -s 127.0.0.1:8080/login --json '{"name": "root", "password": "a long password"}' |
      sed 's/.*"token":"\([^"]*\)".*/\1/')
    api() { path=$1; shift; curl -s "127.0.0.1:8080$path" -H "Authorization: Bearer $TOKEN" "$@"; echo; }

    api /members --json '{"name": "ann", "password": "her first password", "role": "analyst"}'
    api /countries/DE -X PUT --json '{"quartiles": "inclusive", "years": 3}'
    api /rule-sets/distributors -X PUT --json @example/rule-set.json
    api /comparables --json @example/comparables.json
    api '/benchmark?rule_set=distributors&country=DE&year=2026'
    api /analyses --json @example/group.json

The range is 2.5% to 4%, with a median of 3%. The shop earns 1%, so the price that it pays the hub is
cut by 20,000. That pushes the hub below its range, so the price that the hub pays the factory is cut
by 19,400.

    api /analyses --json @example/shared-group.json

That group limits its prices, and shares an adjustment among trades:

    "allocation": "pro_rata",
    "max_change": 20,
    "sales": [
      {"seller": "mill", "buyer": "depot", "amount": 8000000, "max_change": 5},
      {"seller": "works", "buyer": "depot", "amount": 7900000}
    ]

The depot needs 1,600,000 off its costs. The mill's share would be about half, but stops at 5% of its
price, which is 400,000. The works' price is cut by the other 1,200,000, within the group's 20%. Without
`pro_rata` neither trade could take it all, and the depot would get the conflict `price_limits`.

## Routes

| Route | Who | What |
|-|-|-|
| `POST /login` | anyone | `name`, `password`. Returns a bearer `token` |
| `POST /logout`, `POST /password` | any member | The second takes `old_password`, `new_password` |
| `GET`, `POST /members` | administrator | `name`, `password`, and a `role` of `analyst`, `senior_adviser` or `administrator` |
| `PATCH /members/:id` | administrator | `role`, `disabled`, of any other member. One's own get 403 `outranked` |
| `POST /members/:id/password` | administrator | Sets another member's `password`, and ends all their tokens |
| `GET /countries`, `/rule-sets`, `/comparables` | any member | Add `/:id` for one |
| `PUT`, `DELETE` on those with `/:id` | senior adviser | See below |
| `POST /comparables` | senior adviser | Imports up to 1,000 `items`, each a comparable with its `id` |
| `GET /benchmark?rule_set=&country=&year=` | any member | A range, with the accepted and rejected firms |
| `POST /analyses` | any member | Analyzes a group, and saves the report |
| `GET /analyses`, `GET`, `DELETE /analyses/:id` | author or senior adviser | |
| `GET /healthz` | anyone | |

An administrator may do all that a senior adviser may, and so can read and delete every analysis.

A list takes `limit` and `from`, which is the last page's `next`. For a day, a write can be retried
safely under an `idempotency-key` header. A retried analysis gets its saved report, or 404 if that has
been deleted. An error has an `error` code, a `message` and often a `field`. Amounts have two decimal
places. A margin is profit as a percentage of revenue, to four places. A report leaves out a field
that doesn't apply, such as a principal's `target`.

**To keep from undoing another's edit,** send back the `ETag` that a `GET` or `PUT` of one country,
comparable or rule set returns, as `If-Match`. The tag changes just when that item's content does, by any
route. A `PUT` or `DELETE` whose tag doesn't match gets 412 `precondition_failed`, and changes nothing. So
does a `PUT` with the header if the item is gone. An import with the header gets 412 unless it matches
every comparable that's sent, so list all their tags. A write without the header isn't checked.

**An import** saves all of its comparables or none. For one that's stored, it adds or replaces the years
of `accounts` that are sent, keeps the others, and leaves them in order of year. The other fields are
replaced. If that would make over 30 years, it gets 422 `too_many_years`, and the `field` is the first
such item's, as in `items[1].accounts`. `PUT` replaces a whole comparable, so use that to remove a year.

**A country** has the `years` of comparables' accounts to pool (1 to 10, and 1 by default), and a way
to find `quartiles`: `inclusive` or `exclusive` as in a spreadsheet, Tukey's `hinges`, or the US `irs`.

**A rule set** has `screens`, which run in order and look only at the pooled years. A rejected firm is
listed with the first `screen` that it failed, and that screen's position, `step`, counting from 0.

| `screen` | Fields | Keeps a firm if |
|-|-|-|
| `activity`, `country` | `allowed` | its own is in the list |
| `independence` | `max_holding` | its largest shareholder has no more than that percentage |
| `revenue` | `min`, `max` | its average yearly revenue is within them. Either can be left out |
| `coverage` | `min_years` | it has accounts for at least that many years |
| `losses` | `max_years` | it made a loss in no more than that many |
| `manual` | `ids`, `reason` | it isn't listed |
| `has_margin` | | it has a margin. This is always added at the end |

Saving a rule set gets 422 `unknown_comparable` if a `manual` screen lists an id that isn't exactly a
stored comparable's. The `field` is the first such screen's, as in `screens[3].ids`, and the message
names the id. A listed comparable can still be deleted, and the stored rule set goes on working.
Activities and countries aren't checked.

**A group's companies** each have a `rule_set` to be tested by, or else `"principal": true`. A
principal isn't tested, and keeps what profit is left. Revenue and costs include internal trade.

**A sale's `max_change`** is how far its price may rise or fall, as a percentage of its amount from 0
to 1,000, rounded down to the cent. The group's applies to sales that have none. An unlimited sale may
rise by any amount, and no sale falls by more than its amount. A *trade* is all the sales from one seller
to one buyer. It may move by the sum of what they may, and its price stays above zero. An adjustment
shows `lowest_price` if any of the trade's sales is limited, and `highest_price` if they all are. A sale
whose `max_change` is 0 is *fixed*, and doesn't count in the *size* by which trades are compared.

**A group's `allocation`** is `largest` by default, and an outlier then changes one trade. With
`pro_rata`, it shares its adjustment among all its trades that lead toward a principal, or toward the
company that takes what's left.
- It starts with its purchases or its sales, whichever have the largest of those trades, and turns to
  the other side only when the first can move no further.
- A side's shares are in proportion to size. One that reaches a limit stops there, and the others share
  the excess. They're rounded toward zero, and the cents left over go to the largest remainders.
- If those trades can't give it the median, it makes no partial adjustment. Then, or to avoid another's
  conflict, it may change one trade with a partner who would be in range afterward.
- If it finds no such trade, it tries sharing among all its trades that aren't fixed, leaving out partners
  that have triggered an adjustment. Those shares follow the same rules, including `min_share`. They're
  made only if they give it the median, and every partner whose figures change is then in range.
  **No smaller set of trades is tried,** so one partner without room for its share stops them all.
- Each changed trade is an entry in `adjustments`. They're together, the first side first and then by
  size, and have the same `triggered_by`, `margin_when_tested` and `follows`.

**A group's `min_share`** is an amount, 0 by default, that spares analysts the smallest credit notes.
Once a side's shares are worked out, each that's less than `min_share`, ignoring its sign, is added to
the share of that side's largest trade. Its own trade doesn't change, has no entry and passes no effect
on. So with a `min_share` of 5,000, shares of -800,000, -799,000 and -1,000 become -801,000 and -799,000.
- The largest is by size, and a tie goes to the trade submitted first. It keeps its own share, however
  small.
- Each share is judged alone, and one that equals `min_share` stays. Nothing moves between purchases
  and sales.
- The largest trade still keeps within its limits, above zero, and within the limit on its partner's
  amounts. If the small shares don't all fit, they move whole, the smallest first and then in the order
  submitted. **The rest stay where they are,** so a report can have an entry under `min_share`.
- An adjustment of one trade is made whatever its amount. So with `largest`, `min_share` does nothing.

**A report's `submitted`** is the whole group, with its companies and sales in their order, and its
defaults written out. Send it to `POST /analyses` to run it again, against the reference data that's
stored then. It counts toward a report's 40 MB. A report that was saved before this field has none.

**A report's conflicts** name each company that ends outside its range, and the `obstacle`. A trade
has a *workable price* if the price that gives the company its median, to the nearest cent, is above
zero, is within the trade's limits, and leaves both sides' amounts within theirs.
- `opposing_targets`: it has a workable price with each of the listed `partners`, but that would leave
  the partner out of range, or move one that has been brought to its median.
- `price_limits`: none of its trades has one, and only `max_change` stops one of them from having one
  or, with `pro_rata`, stops all of them together from reaching the median.
- `no_workable_price`: none of its trades has one, and that isn't just because of `max_change`.
- `no_internal_sales`: it doesn't trade with the group.

`limited` lists the partners with whom the company has a limited sale, if there are any.

A conflict judges every trade from its adjusted price. The company may have begun inside its range,
and other prices may exist that would clear it.

## What's proved, and what isn't

**Proved of every report,** for any submission and any stored reference data:
- Its `submitted` is the group that was analyzed.
- It opens with the submitted accounts. Each adjustment adds the same amount to one company's revenue
  and another's costs, and nothing else changes their figures.
- The group's total profit doesn't change, and both totals are the sums of the companies' profits.
- Each adjusted price is of sales that were submitted, and its `price_before` is their total. No price
  is adjusted twice, or falls to zero.
- No adjustment takes a price outside the limits of its sales, and a wholly fixed trade never changes.
  `lowest_price` and `highest_price` are those limits, and are shown just when they apply.
- A company triggers an adjustment, shared or not, only if it would otherwise be outside its range. It
  then ends less than a cent from the median profit.
- The companies that have a conflict are exactly those that end outside their range.
- A conflict's `partners` are just those with whom the company has a workable price, and its `limited`
  is right. It says `opposing_targets` or `no_internal_sales` just when that's true. Choosing between
  the other two obstacles is only tested.
- No company is left out of range while it has a workable price with a principal, or with a partner
  that would be in range afterward and hasn't triggered an adjustment itself.
- Effects are passed along the chain to the principals. That is, the companies that are connected to a
  principal can be lined up so that each tested one trades with someone ahead of it. One is left out of
  range only if it had no workable price with anyone ahead of it. Wholly fixed trades connect nobody,
  and for companies that aren't connected to a principal, passing effects along is only tested.
- Each company's range is what its own country's method makes of exactly the firms that are listed as
  accepted, in a search by its own rule set over that country's years. The same goes for
  `GET /benchmark`. Each method's quartiles follow its definition, to four places.
- A search lists every stored comparable once, and nothing else. A firm is accepted with its pooled
  margin if it passes every screen, and otherwise rejected with the `step` of the first that it fails.
- Each margin is right to four places. A company is `within` its range just when that margin is, or its
  profit is less than a cent from the median. It's never called `below` or `above` unless its exact
  margin is.
- A group gets no report if it's inconsistent: an id is used twice, a sale isn't between two of its
  companies, a company's internal sales or purchases exceed its accounts, or a tested company has no
  revenue.
- Any other group is analyzed, if each tested company has a stored method, a stored rule set and enough
  comparables, and the number of companies times the number of comparables is at most 300,000.

What those proofs leave out:
- The rules on conflicts and on who's left out of range judge a trade from its adjusted price. Finding
  that price is only tested.
- A workable price is a change to one trade. So they don't show that a conflict couldn't be cleared by
  changing several, even with `pro_rata`.
- They end before the report is turned into JSON, and it's still refused if that's over 40 MB.
- They don't rule out a panic or a request that runs out of time, and they trust the store to return
  what was saved.

**Proved of the step that moves a side's small shares:**
- The side's total doesn't change, and nothing moves if `min_share` is 0.
- Only a share under `min_share` leaves its trade. It leaves whole, and goes to the largest trade.
- A small share stays on another trade only if the largest has no room left for it.

It's only tested that a report goes through that step, with the group's `min_share` and each trade's
true size and room.

**Proved of the step that uses partners' room,** by one trade or by sharing: every company whose figures
it changes is then in range. Another company's later adjustment may still move one of those partners.
That it shares whenever it can, and that a report goes through it, is only tested.

**Proved of the step that stores an import:** it never removes or changes a year's accounts that it
doesn't name, and if it succeeds, it has stored all those that it does. When it's refused is only tested.

**Proved of every route,** given that sign-in finds the right member and role. "Senior adviser" includes
administrators. The first three rules are also checked on every write.
- Only senior advisers change the comparables, the rule sets and the methods.
- A rule set is added or changed only if each id that it excludes is a stored comparable's.
- A saved analysis is never edited. It's saved in its author's name, with its report, and only they or
  a senior adviser can remove it.
- A saved analysis is opened only for its author or a senior adviser.
- A member's role, password or `disabled` is changed only by someone else, who is an enabled
  administrator at that moment. So an administrator is always left. This trusts the accounts library to
  edit just the member that it's asked to, and leaves out a member's own `POST /password` and the
  `ADMIN_` settings.
- When an administrator adds a member, their name is saved as both `added_by` and `password_set_by`, and
  when they set a password, as the second. `added_by` then never changes, which is also checked on every
  write. That nothing else alters `password_set_by`, and that replies show both, is only tested.

It's also proved that the functions behind `GET` and `DELETE /analyses/:id` refuse another analyst
just as they would if the analysis didn't exist. That says nothing of timing.

**Checked on every write,** and not proved: there are at most 10,000 comparables.

**Only tested,** besides what's named above:
- The order in which companies are lined up, which of several workable prices is changed, and who takes
  what's left in a group with no principal. Nothing shows that a plan has the fewest conflicts possible.
- That `largest` changes just one trade, and when and among which trades `pro_rata` shares.
- A trade's size, how large each share is, the order of the entries, and that `follows` has no repeats.
- Which small shares move when they don't all fit, and that `min_share` does nothing with `largest`.
- That a group with one outlier gets no conflict, if one change of price would bring it to its median
  and leave everyone else in range, or with `pro_rata`, if sharing among all its trades would. Reaching
  the range isn't enough: a company whose limits stop it short of the median isn't adjusted at all.
- Reading a request, turning a report into JSON, and saving and sending it. That includes the names of
  screens and comparables, the codes and fields of refusals, and that no conflict is listed twice.
- That an import leaves a stored comparable's years in order, and replaces its other fields.
- That `submitted` is accepted again, and gives an equal report from the same reference data.
- That putting a rule set back unchanged is refused, if a comparable that it excludes has been deleted.
- How many comparables each method needs, and that a larger group is accepted if it shares searches.
- That the list of analyses and the other replies don't give away another analyst's work.
- Sign-in and roles, that a member's valid write is accepted, and that saved data survives crashes,
  retries and simultaneous requests.
- That an administrator's change to a member is made, and that the member loses what was taken away,
  including their old password and tokens.
- That an `ETag` follows its item's content, and that a write with an outdated `If-Match` changes nothing.
- That a retried analysis gets its saved report, whatever its size, and never a deleted one.

The tests compare adjustments and obstacles with a slow model, on companies of different sizes and
ranges.
