# Notes

## Open questions
None.

## Rules that must always hold
1. Every record is exactly as wide as I declared, and no field spills into its neighbor.
2. A value that isn't zero never becomes zero unless I allowed it and am told. No value changes sign.
3. A lower limit never ends up above its upper limit.
4. A declared total is met exactly by the values that the old program reads. Any other is within
   half a step of the model's own, or I'm warned before the file is saved.
5. An undeclared total never refuses a model, and never costs a member more than rounding up or
   down, or 1%, whichever is more.
6. Every number is spelled in a way that I said the old program accepts, and no such spelling is
   closer, unless `round` or one of the rules above needs it.
7. The losses that I'm shown are those of the file that was written.
8. If these rules can't be kept, I'm told why, and my previous file is left as it was.
9. The deck is the same network: in a set, two identifiers are never written alike, and one is never
   written two ways.
10. No deck is saved unless the saved map leads from each of its identifiers back to the model's,
    and no row of my map is ever changed or lost.
11. Renaming changes no other field, and no record's width.
12. A number with `round` is never on the wrong side of the model's value, unless I'm warned of it
    before the deck is saved.
13. A declared total never moves a smaller member where a larger one could take the difference at
    the same cost, within its limits and its `round`.
14. A saved deck holds its records and nothing else.
15. An undeclared total never puts one more value on its wrong side.

## Other rules
- A value that's too large is refused without `allow-clamp`. It's too large when it needs more
  digits before the point than any spelling has. So 99999.7 in five columns is written as 99999, and
  100000 is refused.
- A value that would have to follow a clamped one in its `limits` line, and is itself too large for
  that field, is refused. If it has `allow-clamp` too, it follows, and is reported as clamped.
- A negative value is too large for a field with no room for a sign, however tiny it is, and even
  with `allow-zero`.
- A value halfway between two spellings goes away from zero.
- Of the spellings of one value, the first choice has no exponent. Then come the layout's forms in
  its order, each with the fewest digits in its exponent, and a negative exponent last. Only then
  does a written point come before an implied one. So with `implied=5 exponent=En` in six columns,
  1e-12 is `1E-7`, and not `1.E-12`.
- Numbers are aligned right, so it doesn't matter whether the old program reads blanks as zeros.
- An empty number is written as blanks, and counts as zero in limits and sums.
- Zero stays zero, and an empty field stays empty, even in a group.
- Limits may be written as equal when the model's weren't. Limits that cross in the model are refused.
- An undeclared total is the model's own, to half of the coarsest step that any member's field has.
  A declared total is met even if that distorts small members.
- With no declared total, the closest spellings stay if they're within the half step and keep the
  limits in order. Otherwise, no member is left away from its closest if it could go back alone.
- Sums are settled first, in the layout's order, and then limits move to make room for them, by more
  than 1% if they have to. An integer never moves, and nor does a member of an earlier sum.
- A group that earlier sums leave no room for is settled before them instead, and keeps its closest
  spellings if those make its total. So if a model's closest spellings keep every rule, it isn't
  refused for its sums, and no group gives way.
- If groups are still getting stuck after eight rounds of that, those of more than 32 records are
  settled after the rest, those of more than 1,024 after them, and so on. If a declared total is
  then stuck, the rounds are tried again without that, for a few seconds' work. After that the
  model is refused, rather than take minutes.
- A group whose undeclared total can't be kept gives way: it's fitted as if it had no `sum`. Where
  two groups collide, an undeclared total gives way to a declared one, and otherwise the later `sum`
  line does. If only some groups of one line can be kept, the earlier ones are tried first.
- Where it costs the same, the largest member of a group takes up the difference, and then the first,
  whatever their fields' widths. So of two members that are halfway, the smaller keeps its closest.
- A field can be in one `limits` line and one `sum`. A sum can't have an integer, a field with
  `allow-clamp`, or two fields of one `limits` line.
- Groups don't span kinds of record. Their keys are compared as trimmed text, or by value if the
  column is a numeric field, and an empty key is a key like any other.
- In a field with `round`, these rules' "closest spelling" is the closest on the side that's asked
  for, if the field has one there.
- `round` gives way to rules 2 and 3 and to a declared total, and to nothing else. So a tiny value
  only goes down to zero with `allow-zero`.
- Limits that would cross leave as few values on the wrong side as they can, and then lose the least.
- An undeclared total gives way rather than put one more value on the wrong side, whether that's a
  member or a member's limit. Where a declared total needs some values there, it may change which.
- A declared total is met with every value on its side if a way is found, even if that distorts a
  member with no `round`. If not, its members' `round` is set aside, and it loses the least in all.
  If that isn't enough, so is their limits', and last that of the declared totals that limits join
  it to.
- A value follows a limit that has `round`, however far that is, with a note and no warning.
- A declared total may put many units' rounding on one unit, and a limit may nearly double to stay
  in order. The report shows those, and they get no warning of their own.
- A value on the wrong side has the note `couldn't be rounded up` or `down`, whatever put it there,
  unless it's `clamped` or `became zero`. One that `round` takes to zero has `became zero` too.
- A member that a total takes further than its limits need has the note `moved to keep its group's
  total`. One that goes only as far as they need has `moved to keep its limits in order`.
- A value that changes by more than its own size gets a warning, whatever the cause, even `round`.
- A warning that's sent to /dev/null counts as told. One to a closed or full standard error doesn't.
- A blank line in the CSV is skipped, but a row of empty cells is a record.
- The report names the CSV columns that none of the layout's kinds of record would use, whichever
  kinds the model has. A model with no records is refused.
- Exponents go from -999 to 999, in the model and in spellings. NaN and infinity are refused.
- A record has at most 32,760 columns, and a field at most 999 implied decimals.
- The output has to be a regular file, so that it can be read back, and can't be an input.
- If standard error is sent to the deck or the map, and that has something in it, the refusal goes
  to standard output instead. If that's such a file too, there's only the exit code.
- An identifier isn't renamed to make room for its minus sign. So -1234 in four columns is refused,
  unless the map gives 1234 a shorter number.
- In a set of names, `0` is a name like any other. Tabs and line breaks around a name count as
  blanks, and so do those around a set's name.
- The number that's put after a name may take all of its room, as in AB, A2 and later 10. A blank
  that comes just before that number stays. The set has run out when the number is too long itself.
- The map's cells are read as the model's are: blanks around them are dropped, and 7.0 is 7. A row
  that doesn't have three cells is wrong in any set, and an empty file has a wrong header.
- New rows go after the map's own bytes, and end as its first line does. A new map's lines end in LF.
- The map has to be a regular file. If it changes during a run, as when another run adds to it, it
  isn't saved, the exit is 3 and the deck is left alone.
- `--map` works the same for a layout with no `ids`, and no rows are added.
