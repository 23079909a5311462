# Reviews

## 2027-01-07, at d7f0028
**No bug was found.** All of this was tried on the built server:
- 41,700 random groups of 2 to 8 companies, against a model written for this review. They had ties,
  fixed and limited sales, both allocations, `min_share`, amounts from a cent to the limit, and medians
  from -250% to 100%. Every adjustment, closing figure and conflict agreed.
- 48 groups of 500 companies and about 5,000 sales, in four shapes. The slowest took 1.8 s. A report
  with 30 searches of 10,000 comparables took 1.4 s.
- Misspelled, repeated and null fields, odd numbers and text, paging and a borrowed cursor.
- A stranger, another analyst, a demoted and a disabled member, and a password reset that races the
  member's own change and login.
- Retries: 16 at once, with another body or member, and after a deletion, a new login or a restart.
- A kill while six callers were saving. All 7,487 analyses that had been answered came back unchanged.
- A second server on the same data, which is refused, and data that's reached through a link.
- Data files cut short. A damaged table stops the server. A cut journal can pass for an unfinished
  write: the server logs that it dropped a few bytes, and starts without what was cut off (207 of 300
  analyses). That's the store library's way of starting.

### For the owner to decide
README.md or NOTES.md allows each of these, but each could hurt a user. The range is the example's,
2.5% to 4% with a median of 3%. `p`, `p1`, `p2` and `p3` are principals, and a pair of figures is revenue
and costs.

1. **A dismissed administrator can come back.** `adam` adds a second administrator, and is then disabled.
   He signs in as that one, reads an analyst's report, and enables himself. README.md says to replace such
   passwords, but the list of members doesn't show who added whom or set a password.
2. **A company is left out of range though its limits would let it in.** `d` has 1,000,000 and 990,000,
   and `p` sells it 900,000 with a `max_change` of 2. A cut of 15,000 to 18,000 is allowed and puts it in
   range. The median needs 20,000, so nothing is adjusted, and it gets `price_limits`.
3. **With no principal, `pro_rata` may not share, and a compliant company pays for it.** `h1` and `h2` each
   have 1,000,000 and 960,000, and each sells that `d` 400,000. Taking 10,000 off each leaves all three in
   range. The report takes 20,000 off `h1`'s price, and leaves `h1` at 2.04% with `opposing_targets`.
4. **`min_share` can cause a conflict.** `h` has 1,000,000 and 960,000, and `d` has 1,000,000 and 988,000.
   `p` sells `h` 900,000 with a `max_change` of 0.01, `h` sells `d` 720,000, and `p` sells `d` 180,000 with
   a `max_change` of 5. With `pro_rata` there's no conflict. Add a `min_share` of 5,000, and `h` takes
   `p`'s 3,600 too, and ends at 2.24%. The report doesn't say that `min_share` is why.
5. **A share under `min_share` stays, though another trade has room** (the open question in NOTES.md). In
   the ticket's case 1, give `p1`'s sale a `max_change` of 5, and set `min_share` to 5,000. `p3` keeps an
   entry of -1,500, though `p2`'s unlimited price is changed anyway.
6. **An unlimited price can become absurd without a warning.** `d` has 1,000,000 and 1,010,000, and its
   only trade is a fee of 1 to `p`. That becomes 41,238.11. With `pro_rata`, a purchase of 10,000 was cut
   to 0.01 before a sale was raised. In another group, a principal went from a profit to -15.6%.
7. **Some real groups may not fit the limits.** Revenue of ten trillion gets 400, which matters in yen, won
   or rupiah. With 10,000 comparables, a group that uses 31 rule sets gets 422. There's no quota the
   other way: one member stored 7,487 analyses in 8 s.

## 2027-01-07, at 0bae7de
**No bug was found.** This review looked where the one above didn't, on the built server:
- 3,600 benchmarks against a model written for this review, with every screen and method, 1 to 10 pooled
  years, gaps in the accounts, and firms replaced and deleted in between. Each agreed, and so did the
  ranges and searches in 399 reports that mixed countries and rule sets.
- 3,000 groups of 3 to 40 companies with different ranges. Shuffling the sales changed no price or
  conflict, nor did sending two groups as one. Shuffling the companies did three times (see 9).
- An upgrade from 6e6e662, before limits and sharing. Its tokens still worked, and its 1,500 reports and
  their retries came back byte for byte. Sent again, those groups got the same adjustments. In 46, a
  conflict's `partners` changed over a trade that had been adjusted, as the last ticket allows.
- 98 groups of 500 companies, as stars, hubs, bands, pairs and a clique. The slowest took 1.5 s. Twelve
  reports of 31 MB at once took 3.8 s, and the server's memory peaked at 800 MB.
- Ten kills during large saves, deletions and imports. No answered report was lost, no deleted one came
  back, and no retry was saved twice.
- A full disk, as a limit on file size (507), and a data folder replaced while in use (503). Neither lost
  an answered report.
- Callers who hang up, a key reused on another route or after a 422, and paging while deleting.
- Bad fields inside screens and imports, odd ids in paths, odd member names, and adding an administrator
  by a restart.

### For the owner to decide
These go on from the list above, with the same range and notation. README.md or NOTES.md allows each, or
says nothing of it.

8. **`pro_rata` can leave out a supplier that buys straight from the principal.** `h1` and `h2` each have
   1,000,000 and 960,000, and `d` has 1,000,000 and 990,000. `p` sells `h1` 900,000 and `h2` 390,000. Each
   of them sells `d` 400,000 with a `max_change` of 3. Taking 10,000 off both is allowed, and leaves everyone
   in range. But nothing is adjusted, and `d` gets `price_limits`, because `h2` is behind it in the line-up.
   If `p` sells `h2` 410,000, both cuts are made.
9. **The order of the companies can decide who gets a conflict, with no tie between trades.** `a` and `b`
   each have 1,000,000 and 990,000, and `h` has 2,000,000 and 1,920,000. `p` sells `a` 900,000 and `b`
   800,000, with a `max_change` of 1. `a` sells `h` 500,000, and `b` sells it 400,000. `h` has room for one
   of them. Whichever is listed first gets it, and the other is left at 1%.
10. **Importing a new year's accounts erases the earlier years.** Send `alt` and `berg` to
    `POST /comparables` with only their accounts for 2027. It answers 204, their 2026 accounts are gone,
    and the range for 2026 becomes 3.5% to 5%.
11. **A range can rest on one firm, or on old accounts, with no warning.** Pool one year, and add 2027
    accounts at 6% for `ehn` alone. The example's group for 2027 is then tested against 6% to 6%, and the
    factory's price is cut by 71,000. With three years pooled, 2028's range comes from 2026 alone.
12. **A slip in a comparable moves the range.** With `ehn`'s activity as `Distribution`, it's rejected, and
    the range is 2.375% to 3.25%. Imported again as `EHN`, it counts twice, and the range is 2.625% to 5.5%.
13. **Two senior advisers can undo each other's edits.** Both read `distributors`. One saves it with `ehn`
    excluded, and the other then saves it with a `coverage` screen. Both get 200, and `ehn` is back in the
    range. An `If-Match` header is ignored.
14. **A saved analysis doesn't keep all that was submitted.** It has no `allocation`, no `min_share` and no
    sale that wasn't adjusted, so nobody can check it or run it again from the service alone. Its `author`
    is an id, which a senior adviser can't look up, since `GET /members` gives them 403.
