# Notes

## Open questions
- **Who takes the other side of an adjustment?** SPEC.md doesn't say. Here an analyst may mark a
  company as a *principal*, which isn't tested and keeps whatever profit is left. Adjustments move
  toward the principals, along the largest sales.
- **Who is left out of range when targets conflict?** Here it's the largest of the companies
  involved, even if it began inside its range. The owner may prefer to make no adjustment at all.
- **Which margin?** Only the operating margin, which is profit over revenue.
- **Which currency?** All amounts are taken to be in one. Nothing is converted.

## Rules that must always hold
1. Adjusting prices never changes the group's total profit: what one company gains, its trading
   partner loses.
2. A company that stays within its range triggers no adjustment of its own.
3. A company that triggers an adjustment ends at its median, and no price falls to zero or below.
4. No company is left outside its range without a conflict that says so.
5. Every comparable is either used or listed as rejected, with the screen that removed it.
6. Only senior advisers change the comparables, the screening rules and the countries' methods.
7. A report never changes once it's saved, and only its author and senior advisers can see it.
