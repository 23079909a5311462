# Notes

## Open questions
- **Who takes the other side of an adjustment?** SPEC.md doesn't say. Here an analyst may mark a
  company as a *principal*, which isn't tested and keeps whatever profit is left. Adjustments move
  toward the principals, along the largest sales, even if that gives a principal a loss.
- **Who is left out of range when targets conflict?** Here it's the company that can't pass an effect
  on, even if it began inside its range. With no principal, it's the largest of those that leave the
  fewest conflicts. The owner may prefer to make no adjustment at all.
- **Must a conflict mean that no prices could meet every target?** Here it doesn't. Say the range is
  2% to 6%, with a median of 4%. A shop earns 1% on 1,000 and sells 20 to the principal, and its
  supplier earns 7% on 2,000. The supplier goes first and cuts its price by 62.50, which leaves the
  shop at 7.25% with a conflict, though a cut of 30 would suit both. Trying every order would find
  that, but only in small groups, and it would often multiply a small price.
- **May one adjustment be spread over several trades?** Here it isn't. A company that needs 40 off
  two purchases of 30 gets a conflict.
- **How far may a price move?** Here, by any amount that leaves it above zero, with no warning. A fee
  of 1 becomes 41,667.67 if it's the only trade of a company that's that far short.
- **How is an administrator dismissed, or a forgotten password replaced?** Here neither can be done.
  An administrator who leaves keeps access to every report, and a member who is made one while
  disabled can't be enabled. A role above administrator, set only at startup, would be one answer.
- **Should a screen that names something unknown be refused?** Here it isn't, and ids and activities
  have to match exactly. So a `manual` screen that lists `F8` leaves the firm `f8` in the range.
- **How much may one member store?** There's no limit, and one request can save a report of 40 MB.
- **Which margin?** Only the operating margin, which is profit over revenue.
- **Which currency?** All amounts are taken to be in one. Nothing is converted, and a large group's
  amounts in yen, won or rupiah may be over the limit.

## Rules that must always hold
1. Adjusting prices never changes the group's total profit: what one company gains, its trading
   partner loses.
2. A company that stays within its range triggers no adjustment of its own.
3. A company that triggers an adjustment ends at its median, and no price falls to zero or below.
4. No company is left outside its range without a conflict that says so, and truly says why.
5. Every comparable is either used or listed as rejected, with the screen that removed it. Each
   company's range comes from its own rule set, and its own country's method and years.
6. Only senior advisers change the comparables, the screening rules and the countries' methods.
7. A report never changes once it's saved, and only its author and senior advisers can see it.
8. Only the prices of submitted sales are adjusted.

## Other rules
- Both ends of a range are inside it, and margins are compared after rounding to four places. A
  profit that's less than a cent from the median is always in range.
- A comparable's margin is its total profit over its total revenue for the pooled years. It has none
  without revenue, or if it lost over a million times its revenue.
- One comparable is enough for a range, except by the `exclusive` method, which needs three. A group
  is refused if a tested company has no range or no revenue.
- A company is tested after the effects of those farther along the chain have reached it. One that
  they push out of range is adjusted in turn, and one that they bring into range isn't.
- An outlier changes the price of its largest trade that leads toward a principal, or of the next
  largest if that can't work. Failing those, it uses any partner that would be in range afterward.
- If that would end in conflicts, each outlier is tried, from the far end of the chain, with its
  largest trade whose partner would be in range afterward. It keeps that one if fewer are left out.
- A company that has been brought to its median isn't moved again.
- Where connected companies have no principal, each is tried as the one that takes what's left,
  largest revenue first. The first plan that ends with the fewest out of range is kept.
- Where two companies or trades tie, the order in which they were submitted decides.
- Sales from one seller to one buyer are added up, and adjusted as one price.
- All internal purchases count as costs of the same year, so a company's costs can't be less than
  they are. Nor can its revenue be less than its internal sales.
- The server holds one firm's work, and all of its members read the same reference data. Each role
  may do what the lower ones may. Nobody can sign up, and no administrator can change another.
- An analysis that a member may not see gets 404. A disabled member's analyses are kept.
- Limits: 10,000 comparables with 30 years each, 50 screens in a rule set, 500 companies and 5,000
  sales in a group, and amounts below ten trillion. A report may take 40 MB, and list 300,000
  comparables, counting each once for every rule set and period that it uses. A request may take
  64 KiB, or 4 MiB for an import or a group.
