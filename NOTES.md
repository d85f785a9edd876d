# Notes

## Rules that must always hold
1. A saved deck holds its records and nothing else. Every record is exactly as wide as I declared,
   and no field spills into its neighbor.
2. A value that isn't zero never becomes zero unless I allowed it and am told. No value changes sign.
3. A lower limit never ends up above its upper limit.
4. A declared total is met exactly by the values that the old program reads. Any other is within
   half a step of the model's own, or I'm warned before the file is saved.
5. An undeclared total never refuses a model, and never costs a member more than rounding up or
   down, or 1%, whichever is more.
6. Every number is spelled in a way that I said the old program accepts, and no such spelling is
   closer, unless `round` or one of the rules above needs it.
7. The losses that I'm shown are those of the file that was written.
8. If these rules can't be kept, I'm told why, and my previous file is left as it was.
9. The deck is the same network: in a set, two identifiers are never written alike, and one is never
   written two ways.
10. No deck is saved unless the saved map leads from each of its identifiers back to the model's,
    and no row of my map is ever changed or lost.
11. Renaming changes no other field, and no record's width.
12. A number with `round` is never on the wrong side of the model's value, unless I'm warned of it
    before the deck is saved.
13. Where it costs the same, the largest member of a group takes up the difference, and then the
    first, whatever their fields' widths. So a declared total never moves a smaller member where a
    larger one could take the difference at the same cost, within its limits and its `round`. Of two
    members that are halfway, the smaller keeps its closest spelling.
14. An undeclared total gives way rather than put one more value on its wrong side, whether that's a
    member or a member's limit. Where a declared total needs some values there, it may change which.

## Other rules

### Values and spellings
- A value is too large when it needs more digits before the point than any spelling has. So 99999.7
  in five columns is written as 99999, and 100000 is too large. So is any negative value in a field
  with no room for a sign, however tiny it is, and even with `allow-zero`.
- A value halfway between two spellings goes away from zero.
- Of the spellings of one value, the first choice has no exponent. Then come the layout's forms in
  its order, each with the fewest digits in its exponent, and a negative exponent last. Only then
  does a written point come before an implied one. So with `implied=5 exponent=En` in six columns,
  1e-12 is `1E-7`, and not `1.E-12`.
- Numbers are aligned right, so it doesn't matter whether the old program reads blanks as zeros.
- An empty number is written as blanks, and counts as zero in limits and sums.
- Exponents go from -999 to 999, in the model and in spellings. NaN and infinity are refused.
- A record has at most 32,760 columns, and a field at most 999 implied decimals.

### Limits and sums
- A field can be in one `limits` line and one `sum`. A sum can't have an integer, a field with
  `allow-clamp`, or two fields of one `limits` line.
- Groups don't span kinds of record. Their keys are compared as trimmed text, or by value if the
  column is a numeric field, and an empty key is a key like any other.
- Sums are settled first, in the layout's order, and then limits move to make room for them, by more
  than 1% if they have to. An integer never moves, and nor does a member of an earlier sum.
- A group that earlier sums leave no room for is settled before them instead, and keeps its closest
  spellings if those make its total. If groups are still getting stuck after eight rounds of that,
  those of more than 32 records are settled after the rest, those of more than 1,024 after them, and
  so on. If a declared total is then stuck, the rounds are tried again without that.
- If only some groups of one `sum` line can be kept, the earlier ones are tried first.
- In a field with `round`, these rules' "closest spelling" is the closest on the side that's asked
  for, if the field has one there.
- Of the ways to put limits in order with the fewest values on the wrong side, the one that loses
  least is taken.
- A declared total is met even if that distorts small members, or members with no `round` so that
  the others keep their sides. If no way is found to keep every side, its members' `round` is set
  aside, and it loses the least in all. If that isn't enough, so is their limits', and last that of
  the declared totals that limits join it to.

### Notes and warnings
- A move for a limit or a total isn't warned of for its size, unless that's more than the value's
  own. So only the report shows that a value followed a limit with `round`, that a limit nearly
  doubled to stay in order, or that a declared total put many units' rounding on one unit.
- A value with `allow-clamp` that follows a clamped limit, and is too large for that field, has the
  note `clamped` too.
- A value on the wrong side has the note `couldn't be rounded up` or `down`, whatever put it there,
  unless it's `clamped` or `became zero`. One that `round` takes to zero has `became zero` too.
- A member that a total takes further than its limits need has the note `moved to keep its group's
  total`. One that goes only as far as they need has `moved to keep its limits in order`.
- A warning that's sent to /dev/null counts as told. One to a closed or full standard error doesn't.
- The report names the CSV columns that none of the layout's kinds of record would use, whichever
  kinds the model has.

### The model and the map
- A blank line in the model is skipped, but a row of empty cells is a record. A model with no records
  is refused.
- In a set of names, `0` is a name like any other. Tabs and line breaks around a name count as
  blanks, and so do those around a set's name.
- The number that's put after a name may take all of its room, as in AB, A2 and later 10. A blank
  that comes just before that number stays. The set has run out when the number is too long itself.
- The map's cells are read as the model's are: blanks around them are dropped, and 7.0 is 7. A row
  that doesn't have three cells is wrong in any set, and an empty file has a wrong header.
- New rows in the map end as its first line does. A new map's lines end in LF.
- A layout with no `ids` may have a `--map`, which gets no rows.
