# Notes

README.md defines the terms that are used here.

## Rules that must always hold
1. Adjusting prices never changes the group's total profit: what one company gains, its trading partner
   loses.
2. A company that stays within its range triggers no adjustment of its own.
3. A company that triggers an adjustment ends at its median to the cent, and isn't moved again. That
   holds for a shared one too, so moving small shares doesn't change a side's total.
4. Only the prices of submitted sales are adjusted. None falls to zero or leaves its limits, so a wholly
   fixed trade never changes.
5. Using partners' room never leaves one of those partners out of range. Room is judged when it's used,
   from all of that adjustment's entries together, once small shares have moved. Another company's later
   adjustment can still move such a partner.
6. No company is left outside its range without a conflict that says so, and truly says why.
7. Every comparable is either used or listed as rejected, with the screen that removed it. Each
   company's range comes from its own rule set, and its own country's method and years.
8. Only senior advisers change the comparables, the screening rules and the countries' methods.
9. A rule set is never saved with an exclusion that names no stored comparable.
10. An import never removes or changes a year's accounts that it doesn't name.
11. A write with an outdated `If-Match` changes nothing.
12. A report never changes once it's saved, and only its author and senior advisers can see it.
13. Only someone who is an enabled administrator when the change is made can change another member's
    role, password or `disabled`. No requests, in any order or at once, leave the service without one.
14. A dismissed member keeps none of the access that was taken away.
15. Whoever adds a member, or last set their password for them, is on record. `added_by` never changes.

## Other rules

### Margins and ranges
- The only margin is the operating margin. All amounts are in one currency.
- Both ends of a range are inside it.
- A comparable's margin is its total profit over its total revenue for the pooled years. It has none
  without revenue, or if it lost over a million times its revenue.
- One comparable is enough for a range, except by the `exclusive` method, which needs three. A group is
  refused if a tested company has no range.

### Choosing adjustments
- Companies are lined up from the principals. The next in line has the largest trade with someone
  already in it, and a trade leads toward a principal if the partner is ahead. A wholly fixed trade
  connects nobody.
- They're tested from the far end, each after the effects of those behind it have arrived. One that
  those effects bring into range isn't adjusted.
- Principals take the other side of adjustments, even into a loss. Where targets conflict, the
  adjustments are still made, and the company that can't pass an effect on is left out of range.
- If a plan would end in conflicts, each outlier is tried, from the far end, with its partners' room
  first. It keeps to that if fewer are left out.
- Where connected companies have no principal, each is tried as the one that takes what's left, largest
  revenue first. The first plan that ends with the fewest out of range is kept.
- Where two companies or trades tie, the order in which they were submitted decides. A trade's place is
  that of its first sale.
- A `max_change` that only rounds down to nothing doesn't make a sale fixed. `lowest_price` is never
  under 0.01, and `highest_price` is never over the limit on amounts.

### Shared adjustments
- The entries are together, the first side first and then by size. They have the same `triggered_by`,
  `margin_when_tested` and `follows`.
- The shares have to reach the median to the nearest cent of price, as one trade does.
- A side also stops when the company's own revenue or costs reach the limit on amounts. If the median is
  -100% or less, a cent of sales can step over it, and purchases do the rest.
- Each share is judged alone against `min_share`, and one that equals it stays. The largest of the
  trades that share on a side keeps its own, however small. A trade whose share has moved has no entry.
- A small share moves even if that pushes the largest trade's partner out of range. That trade still
  keeps within its limits, above zero, and within the limit on its partner's amounts. If the small
  shares don't all fit, they move whole, the smallest first, and the rest aren't offered to another
  trade.

### Conflicts
- A conflict counts all of a company's trades, including those that are fixed or lead away from a
  principal. So a wholly fixed trade rules out `no_internal_sales`.
- An older saved report may have judged an unlimited trade from its submitted price.

### Reference data
- An excluded id that no comparable could have, such as one with a space, gets 400. So does an imported
  item that itself lists over 30 years.
- A new comparable's years, like those of a `PUT`, stay in the order that they were sent.
- An item that's put back as it was has its old tag again. `If-Match: *` matches any stored item, and a
  weak tag none. The header's 2 KB holds 30 tags. Members and analyses have no tags, and ignore the
  header.
- A 412 comes after a 400, and before a 422. A `DELETE` of an item that's gone gets 404, whatever its
  tag.

### Members
- The server holds one office's work, and all of its members read the same reference data.
- A new role or a dismissal applies from the member's next request. A write of theirs that's under way
  is refused, but a read that has begun may finish. Enabling them brings back no old token.
- A member who is given a new password keeps their id, role and analyses, and stays disabled if they
  were. It's judged as a new member's is, before the id is looked up. A retry under the same
  `idempotency-key` gets 409 `already_done`.
- An analysis that a member may not see gets 404. A disabled member's analyses are kept.

### Limits on size
- There may be 10,000 comparables, 50 screens in a rule set, and 500 companies and 5,000 sales in a
  group. Amounts are below ten trillion. There's no quota on what a member stores.
- A report may take 40 MB, including its `submitted`. It may list 300,000 comparables, counting each
  once for every rule set and period that it uses.
- A request may take 64 KiB, or 4 MiB for an import or a group.
