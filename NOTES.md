# Notes

## Rules that must always hold
1. Adjusting prices never changes the group's total profit: what one company gains, its trading
   partner loses.
2. A company that stays within its range triggers no adjustment of its own.
3. A company that triggers an adjustment, shared or not, ends at its median to the cent, and no price
   falls to zero or below.
4. No company is left outside its range without a conflict that says so, and truly says why.
5. Every comparable is either used or listed as rejected, with the screen that removed it. Each
   company's range comes from its own rule set, and its own country's method and years.
6. Only senior advisers change the comparables, the screening rules and the countries' methods.
7. A report never changes once it's saved, and only its author and senior advisers can see it.
8. Only the prices of submitted sales are adjusted.
9. Only someone who is an enabled administrator when the change is made can change another member's
   role, password or `disabled`. A dismissed member keeps none of the access that was taken away.
10. No requests, in any order or at once, leave the service without an enabled administrator.
11. A rule set is never saved with an exclusion that names no stored comparable.
12. No adjustment takes a price outside its limits, so a wholly fixed trade never changes.
13. Moving small shares doesn't change the total of a side's shares.
14. An import never removes or changes a year's accounts that it doesn't name.
15. Sharing that uses partners' room never leaves one of those partners out of range.
16. Whoever adds a member, or last set their password for them, is on record. `added_by` never changes.
17. A write with an outdated `If-Match` changes nothing. That includes an import, whose header has to
    match every comparable that's sent.

## Other rules
- Principals take the other side of adjustments, even into a loss.
- Where targets conflict, the adjustments are still made. The company that can't pass an effect on is
  left out of range, even if it began inside.
- A conflict needn't mean that no prices could meet every target. No wider search is made.
- With `largest`, an adjustment changes one trade. So a company that needs 40 off two purchases of 30
  gets a conflict.
- Trades are compared by size, which leaves out fixed sales. A sale is fixed only if its `max_change`,
  or else the group's, is 0, and not if a small one rounds down to nothing. A wholly fixed trade
  connects nobody when companies are lined up, but it does rule out `no_internal_sales`.
- `lowest_price` is never under 0.01, and `highest_price` is never over the limit on amounts.
- The only margin is the operating margin. All amounts are in one currency, and nothing is converted.
- There's no quota on what a member stores.
- Both ends of a range are inside it, and margins are compared after rounding to four places. A
  profit that's less than a cent from the median is always in range.
- A comparable's margin is its total profit over its total revenue for the pooled years. It has none
  without revenue, or if it lost over a million times its revenue.
- An excluded id that no comparable could have, such as one with a space, gets 400 and not 422.
- An imported item that itself lists over 30 years gets 400, and not `too_many_years`. A new comparable's
  years, like those of a `PUT`, stay in the order that they were sent.
- A tag depends only on content, so an item that's put back as it was has its old tag again. `If-Match: *`
  matches any stored item, and a weak tag none. A `DELETE` of an item that's gone gets 404, whatever its
  tag. A 412 comes after a 400, and before a 422. Members and analyses have no tags, and ignore the header.
- One comparable is enough for a range, except by the `exclusive` method, which needs three. A group
  is refused if a tested company has no range or no revenue.
- A company is tested after the effects of those farther along the chain have reached it. One that
  they push out of range is adjusted in turn, and one that they bring into range isn't.
- An outlier changes the price of its largest trade that leads toward a principal, or of the next
  largest if that can't work. With `pro_rata`, it first tries sharing among all of those. Failing
  that, it uses its partners' room: one trade with a partner that would be in range afterward, or
  else with `pro_rata`, all its trades with those that haven't triggered an adjustment.
- If that would end in conflicts, each outlier is tried, from the far end of the chain, with its
  partners' room first. It keeps to that if fewer are left out.
- A partner's room is judged when it's used, from all of that adjustment's entries together. Another
  company's later adjustment can still move that partner, as it can anyone who hasn't triggered one.
- A trade leads toward a principal if the partner is ahead in the line-up. The next in line is the
  company that has the largest trade with someone already in it.
- A side of a shared adjustment also stops when the company's own revenue or costs reach the limit on
  amounts. If the median is -100% or less, a cent of sales can step over it, and purchases do the rest.
- Shared trades have to reach the median to the nearest cent of price, as one trade does. If their
  limits stop them a cent short, nothing is adjusted.
- A share under `min_share` goes to the largest of the trades that share on its side, so never to one
  that's fixed. It goes there even if that pushes the partner out of range, and sharing that needs that
  partner's room then isn't made. One that doesn't fit isn't offered to the next largest trade.
- A conflict judges every trade from its adjusted price. A report that was saved before this rule may
  have judged an unlimited trade from its submitted price.
- For `price_limits`, "all its trades" includes those that are fixed or lead away from a principal.
- A company that has been brought to its median isn't moved again.
- Where connected companies have no principal, each is tried as the one that takes what's left,
  largest revenue first. The first plan that ends with the fewest out of range is kept.
- Where two companies or trades tie, the order in which they were submitted decides. A trade's place
  is that of its first sale.
- Sales from one seller to one buyer are added up, and adjusted as one price.
- All internal purchases count as costs of the same year, so a company's costs can't be less than
  they are. Nor can its revenue be less than its internal sales.
- The server holds one firm's work, and all of its members read the same reference data. Each role
  may do what the lower ones may. Nobody can sign up.
- A new role or a dismissal applies from the member's next request. A write of theirs that's under way
  is refused, but a read that has begun may finish. Enabling them brings back no old token.
- A password outlasts the administrator who set it.
- A member who is given a new password keeps their id, role and analyses, and stays disabled if they
  were. It's judged as a new member's is, before the id is looked up. A retry under the same
  `idempotency-key` gets 409 `already_done`.
- An analysis that a member may not see gets 404. A disabled member's analyses are kept.
- Limits: 10,000 comparables with 30 years each, 50 screens in a rule set, 500 companies and 5,000
  sales in a group, and amounts below ten trillion. A report may take 40 MB, and list 300,000
  comparables, counting each once for every rule set and period that it uses. A request may take
  64 KiB, or 4 MiB for an import or a group.
