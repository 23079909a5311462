# Reviews

## 2027-01-07, at d7f0028
**No bug was found.** All of this was tried on the built server:
- 41,700 random groups of 2 to 8 companies, against a model written for this review. They had ties,
  fixed and limited sales, both allocations, `min_share`, amounts from a cent to the limit, and medians
  from -250% to 100%. Every adjustment, closing figure and conflict agreed.
- 48 groups of 500 companies and about 5,000 sales, in four shapes. The slowest took 1.8 s. A report
  with 30 searches of 10,000 comparables took 1.4 s.
- Misspelled, repeated and null fields, odd numbers and text, paging and a borrowed cursor.
- A stranger, another analyst, a demoted and a disabled member, and a password reset that races the
  member's own change and login.
- Retries: 16 at once, with another body or member, and after a deletion, a new login or a restart.
- A kill while six callers were saving. All 7,487 analyses that had been answered came back unchanged.
- A second server on the same data, which is refused, and data that's reached through a link.
- Data files cut short. A damaged table stops the server. A cut journal can pass for an unfinished
  write: the server logs that it dropped a few bytes, and starts without what was cut off (207 of 300
  analyses). That's the store library's way of starting.

### For the owner to decide
README.md or NOTES.md allows each of these, but each could hurt a user. The range is the example's,
2.5% to 4% with a median of 3%. `p`, `p1`, `p2` and `p3` are principals, and a pair of figures is revenue
and costs.

1. **A dismissed administrator can come back.** `adam` adds a second administrator, and is then disabled.
   He signs in as that one, reads an analyst's report, and enables himself. README.md says to replace such
   passwords, but the list of members doesn't show who added whom or set a password.
2. **A company is left out of range though its limits would let it in.** `d` has 1,000,000 and 990,000,
   and `p` sells it 900,000 with a `max_change` of 2. A cut of 15,000 to 18,000 is allowed and puts it in
   range. The median needs 20,000, so nothing is adjusted, and it gets `price_limits`.
3. **With no principal, `pro_rata` may not share, and a compliant company pays for it.** `h1` and `h2` each
   have 1,000,000 and 960,000, and each sells that `d` 400,000. Taking 10,000 off each leaves all three in
   range. The report takes 20,000 off `h1`'s price, and leaves `h1` at 2.04% with `opposing_targets`.
4. **`min_share` can cause a conflict.** `h` has 1,000,000 and 960,000, and `d` has 1,000,000 and 988,000.
   `p` sells `h` 900,000 with a `max_change` of 0.01, `h` sells `d` 720,000, and `p` sells `d` 180,000 with
   a `max_change` of 5. With `pro_rata` there's no conflict. Add a `min_share` of 5,000, and `h` takes
   `p`'s 3,600 too, and ends at 2.24%. The report doesn't say that `min_share` is why.
5. **A share under `min_share` stays, though another trade has room** (the open question in NOTES.md). In
   the ticket's case 1, give `p1`'s sale a `max_change` of 5, and set `min_share` to 5,000. `p3` keeps an
   entry of -1,500, though `p2`'s unlimited price is changed anyway.
6. **An unlimited price can become absurd without a warning.** `d` has 1,000,000 and 1,010,000, and its
   only trade is a fee of 1 to `p`. That becomes 41,238.11. With `pro_rata`, a purchase of 10,000 was cut
   to 0.01 before a sale was raised. In another group, a principal went from a profit to -15.6%.
7. **Some real groups may not fit the limits.** Revenue of ten trillion gets 400, which matters in yen, won
   or rupiah. With 10,000 comparables, a group that uses 31 rule sets gets 422. There's no quota the
   other way: one member stored 7,487 analyses in 8 s.
