# Notes

## Open questions about the spec
None.

## Rules that must always hold
1. The payments to all holders add up to the offer, to the cent.
2. An option is exercised when the final price is above its exercise price, and only then.
3. A bond is repaid or converted whole, and is never paid both ways. It's converted only if that pays
   its holder more.
4. Everyone is paid at the one exact price, to within a cent on each row and in all, and nobody is
   asked to pay. With `--per-share`, that's the price that was given, which is the one that's shown
   and decides every outcome.
5. No rank of preferred shares gets anything until the bonds and all earlier ranks are paid in full,
   and no ordinary share or option until the bonds and every rank are.
6. When every preference is covered, no `preferred` or `participating` row is due less than its
   preference or its share value. One that converts gives up its preference, and one that doesn't is
   never paid above its cap.
7. The old function never affects the exact answer, and "too much" or "too little" is just what it
   assigned less what's really due.
8. In a table that's accepted, every line below the headings is blank or is one holding, and every
   filled cell is under a heading.

## Other rules
### The deal
- The offer covers the bonds that are repaid. Other debt, cash, fees and taxes are outside it.
- Every option counts as vested. Leave out any that the deal cancels.
- The bonds or a rank are short if the offer is less than they and all before them are owed. Each of
  their rows then shows "part repaid" or "part preference", even one that gets nothing, is owed
  nothing, or rounds to all that it's owed.
- Rounding goes by holder, so a paying agent who rounds each row by itself may differ by a cent on
  some rows.
- Giving a price's offer back without `--per-share` can show a slightly different price and outcomes,
  since the offer was rounded.

### Numbers
- A number is never rounded, and is refused if it would have to be.
- A point never groups thousands. In an amount or a price it's a decimal point. A share count or a
  rank is a whole number, which may end in a point and zeros, as `100.00` does, but is refused if there
  are just three of them, as in `100.000`.
- An offer or a price on the command line may have an exponent, as `1.45e1` does. In the table, an
  amount or an `exercise_price` may have only a negative one, such as `1e-6`, and a share count or a
  rank may have none.
- A negative number isn't called too large, however many digits it has, and nor is a number in the
  table that has an exponent.
- If several prices make too large an offer, the message names the first.

### The table's layout
- Headings may be in any order or case. One that's there twice is refused, even if its column isn't
  used.
- Blank rows and spaces around a cell are ignored. A heading or a cell is blank if it has only spaces
  of any kind, including tabs and zero-width ones.
- Lines may end in LF, CR LF or CR. A stray CR inside a line counts as a space, but between quotes
  it's a line break, and is refused, whatever the other lines end in. If the first line ends in
  CR CR LF, a message counts each such ending as two lines.

### Holders and printing
- A holder is known by name alone, whatever its case, and is shown under the first spelling. "Weiß"
  and "Weiss" are one holder, as are two people with the same name, and a name with an invisible
  character in it is another.
- Prices are shown to the nearest millionth, with a half going up. A rank is shown with no commas.
