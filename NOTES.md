# Notes

## Open questions about the spec
- **What did the analysts' function do, line by line?** It wasn't supplied, so
  analysts/three_passes.py was written from the spec's description, with the treasury stock method
  for options. If the real one differs, the old figures in every comparison will too.
- **Is it right to round each holder's total first, and then their rows?** The spec doesn't say how
  to round. This way keeps rule 4 for holders as well as rows, but two like rows of different holders
  can get their spare cents in a different order than if each row were rounded by itself.
- **Does the offer have to cover the bonds that are repaid?** Taken as yes, since payments to *all*
  holders add up to it. Other debt, cash, fees and taxes are outside it.
- **Do option holders pay their exercise price in?** Taken as no: they're paid the price less the
  exercise price. Paying it in would give the same price and the same net payments, but the gross
  payments would add up to more than the offer.
- **What if the offer is less than the bonds' face value?** The bonds rank equally and share all of
  it by face value. The price is 0.
- **Can part of a bond convert?** Each row is repaid or converted whole. Splitting one could only
  make sense at exactly its conversion price, where both pay the same, and there it's repaid.

## Rules that must always hold
1. The payments to all holders add up to the offer, to the cent.
2. An option is exercised when the final price is above its exercise price, and only then.
3. A bond is repaid or converted, whichever pays its holder more, and is never paid both ways.
4. Everyone is paid at the one exact price, to within a cent on each row and in all, and nobody is
   asked to pay.
5. No share or option gets anything until every bond has had its face value.
6. The old function never affects the exact answer, and "too much" or "too little" is just what it
   assigned less what's really due.

## Other rules
- A cap table needs at least one row of ordinary shares.
- Share counts are whole numbers, so a bond's conversion is given as a count and not as a price.
- Every option counts as vested. Leave out any that the deal cancels.
- A number with too many decimal places is refused, and never rounded.
- Headings may be in any order or case. Other columns, blank rows and spaces around a cell are ignored.
- Lines may end in LF, CR LF or CR. A stray CR inside a line counts as a space.
- A heading that's there twice is refused, even if it's one of the other columns.
- Rows whose holders differ only in case belong to one holder, under the first spelling. A holder's
  rows are netted before they count as too much or too little.
- Prices are shown to the nearest millionth, with a half going up, but every decision uses the
  unrounded one.
- If holders tie as the most overpaid or underpaid, the summary names the one who's listed first.
