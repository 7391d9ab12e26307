# Notes

## Open questions about the spec
- **What did the analysts' function do, line by line?** It wasn't supplied, so
  analysts/three_passes.py was written from the spec's description, with the treasury stock method
  for options. If the real one differs, the old figures in every comparison will too.
- **Is it right to round each holder's total first, and then their rows?** The spec doesn't say how
  to round. This way keeps rule 4 however many rows a holder has. If the paying agent rounds each row
  by itself, some rows will differ from theirs by a cent.
- **Is a name enough to say who a holder is?** Today "Weiß" and "Weiss" are one holder, as are two
  people with the same name, and both are shown under the first spelling. A name with an invisible
  character in it is another holder, who looks the same. A column of holder ids would settle both.
- **Should a holder called "Total" or "nobody" be refused?** Today they're paid like anyone else, and
  print like the report's own words. So a spreadsheet's total row is counted if its kind is filled in.
- **Should a repeated heading be allowed for a column that isn't used?** Today it's refused.
- **Does the offer have to cover the bonds that are repaid?** Taken as yes, since payments to *all*
  holders add up to it. Other debt, cash, fees and taxes are outside it.
- **Do option holders pay their exercise price in?** Taken as no: they're paid the price less the
  exercise price. Paying it in would give the same price and the same net payments, but the gross
  payments would add up to more than the offer.
- **What if the offer is less than the bonds' face value?** The bonds rank equally and share all of
  it by face value. The price is 0.
- **Can part of a bond convert?** Each row is repaid or converted whole. Splitting one could only
  make sense at exactly its conversion price, where both pay the same, and there it's repaid.

## Rules that must always hold
1. The payments to all holders add up to the offer, to the cent.
2. An option is exercised when the final price is above its exercise price, and only then.
3. A bond is repaid or converted, whichever pays its holder more, and is never paid both ways.
4. Everyone is paid at the one exact price, to within a cent on each row and in all, and nobody is
   asked to pay.
5. No share or option gets anything until every bond has had its face value.
6. The old function never affects the exact answer, and "too much" or "too little" is just what it
   assigned less what's really due.

## Other rules
- A cap table needs at least one row of ordinary shares.
- Share counts are whole numbers, so a bond's conversion is given as a count and not as a price.
- Every option counts as vested. Leave out any that the deal cancels.
- A number is never rounded, and is refused if it would have to be. A point is always a decimal
  point, so an amount of 250.000 is 250.00. The largest amount is 92,233,720,368,547,758.07.
- Headings may be in any order or case. Other columns, blank rows and spaces around a cell are ignored.
- Lines may end in LF, CR LF or CR. A stray CR inside a line counts as a space.
- If the offer doesn't cover the bonds, each is shown as "part repaid", even one whose part rounds to
  nothing or to its whole face value.
- Rows whose holders differ only in case belong to one holder, under the first spelling. A holder's
  rows are netted before they count as too much or too little.
- Prices are shown to the nearest millionth, with a half going up, but every decision uses the
  unrounded one.
- If holders tie as the most overpaid or underpaid, the summary names the one who's listed first.
