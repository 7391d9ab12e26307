# Notes

## Open questions about the spec
None.

## Rules that must always hold
1. The payments to all holders add up to the offer, to the cent.
2. An option is exercised when the final price is above its exercise price, and only then.
3. A bond is repaid or converted, whichever pays its holder more, and is never paid both ways.
4. Everyone is paid at the one exact price, to within a cent on each row and in all, and nobody is
   asked to pay.
5. No rank of preferred shares gets anything until the bonds and all earlier ranks are paid in full,
   and no ordinary share or option until the bonds and every rank are.
6. When every preference is covered, no `preferred` or `participating` row is due less than its
   preference or its share value. One that converts gives up its preference, and one that doesn't is
   never paid above its cap.
7. The old function never affects the exact answer, and "too much" or "too little" is just what it
   assigned less what's really due.
8. With `--per-share`, the price shown is the one that was given, and every outcome is decided at
   just that price.
9. A table that's accepted prints exactly as it did before any refusal was added. Without
   `--per-share`, that's also how it printed before that option was added.
10. In a table that's accepted, every line below the headings is blank or is one holding, and every
    filled cell is under a heading.

## Other rules
- A cap table needs at least one row of ordinary shares.
- The offer covers the bonds that are repaid. Other debt, cash, fees and taxes are outside it.
- Option holders pay nothing in. They're paid the price less the exercise price.
- A bond is repaid or converted whole, and at exactly its conversion price it's repaid.
- A row's share value is its shares times the price. A `preferred` row is paid that if it's more than
  its preference, and otherwise its preference.
- A `participating` row is paid its preference plus its share value, or its cap if that sum is more.
  If its share value alone is more than the cap, it's paid just its share value.
- If the offer is less than all face values and preferences together, the price is 0. The bonds rank
  equally and come first, and then each rank in turn, from the lowest.
- The bonds or a rank are short if the offer is less than they and all before them are owed. Their
  rows share what's left by face value or preference, and each shows "part repaid" or "part
  preference", even one that gets nothing, is owed nothing, or rounds to all that it's owed.
- Each holder's total is rounded to cents first, and then their rows. A paying agent who rounds each
  row by itself may differ by a cent on some rows.
- With `--per-share`, every bond and preference is covered, even at a price of 0. The offer is what
  all the rows are due, to the nearest cent, with a half going up. The old function is given that offer.
- With `--per-share`, each holder's total is rounded in the same way, if those totals add up to the
  offer. If they don't, the fewest holders are moved by a cent, starting with those nearest to half a
  cent. Of two who tie, the one who's listed first gets the higher amount.
- A price is read like an `exercise_price`, so it's at most 9,223,372,036,854.775807. A larger one is
  refused as too large. If any price's offer, once rounded, is above the largest amount, the first
  such price is named and no table is printed.
- Giving a price's offer back without `--per-share` can show a slightly different price and outcomes,
  since the offer was rounded.
- Both kinds of preferred row need a `preference` and a `rank`, and only a `participating` row may
  have a `cap`, which can't be less than its preference. The other kinds leave all three empty, so a
  table can't use those headings for anything else.
- The message that refuses an unknown kind lists all five kinds, even for a table without the new columns.
- A rank is printed with no commas. Like a share count, it's at most 9,223,372,036,854,775,807.
- The old function is given each `preferred` or `participating` row as that many ordinary shares.
- Share counts are whole numbers, so a bond's conversion is given as a count and not as a price.
- Every option counts as vested. Leave out any that the deal cancels.
- A number is never rounded, and is refused if it would have to be. A point is always a decimal
  point, so an amount of 250.000 is 250.00. The largest amount is 92,233,720,368,547,758.07.
- A number in the table that has an exponent, such as 1e30, isn't called too large, since 1e3 is
  refused there too. Nor is a negative one, however many digits it has.
- Headings may be in any order or case. Unused columns that have a heading, empty ones that have none,
  blank rows and spaces around a cell are ignored. A heading that's there twice is refused, even if its
  column isn't used.
- A heading or a cell is blank if it has only spaces of any kind, including tabs and zero-width ones.
- Lines may end in LF, CR LF or CR. A stray CR inside a line counts as a space, but between quotes
  it's a line break, and is refused, whatever the other lines end in. If the first line ends in
  CR CR LF, a message counts each such ending as two lines.
- Rows whose holders differ only in case belong to one holder, under the first spelling. A holder's
  rows are netted before they count as too much or too little.
- A holder is known by name alone. "Weiß" and "Weiss" are one holder, as are two people with the same
  name, and a name with an invisible character in it is another.
- A holder called "nobody" is paid like anyone else.
- Prices are shown to the nearest millionth, with a half going up, but every decision uses the
  unrounded one.
- If holders tie as the most overpaid or underpaid, the summary names the one who's listed first.
