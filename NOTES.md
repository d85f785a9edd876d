# Notes

## Open questions about the spec
- **What does a value that's too large for its field become?** The closest spelling of 123456 in
  five columns is 99999, which is a different network. The run is refused, unless the layout says
  that the field may be clamped.
- **What does "summing correctly" mean when no total is declared?** The model's own total, to
  within half of the coarsest step that any member's field has, without distorting small members.
  A declared total is met exactly, even if that does distort them.
- **Is a nearer total worth a less accurate member?** With no declared total, it is, by up to one
  step. In four columns, 120.4 + 0.0011 is written as 120 + .002, and a 1e-12 beside them becomes
  .001 even with `allow-zero`. The alternative is to keep the closest spellings whenever they're
  within the half step.
- **May a group with no declared total miss it by more than half a step?** No, so the run is refused
  if a group's only value is 1e-12 and can't be zero. It's also refused if `p` and `pmax` each have a
  sum, their fields differ in width, and a lone generator runs at its limit: 9.463177 in six columns
  and in four. That's common in real models. The alternative is to write the deck and warn.
- **May a clamped limit take other values with it?** It does. If `pmax` is clamped to 9999, a `p` of
  12000 becomes 9999 too, and if `p` has a sum, other generators make up the 2001. Only `pmax` gets
  a warning, and the rest are just in the ranking. The alternative is to refuse the run.
- **What is an empty number?** It's written as blanks, and counts as zero in limits and sums, since
  that's how Fortran reads it. Some study programs read blanks as "no limit".

## Rules that must always hold
1. Every record is exactly as wide as I declared, and no field spills into its neighbor.
2. A value that isn't zero never becomes zero unless I allowed it and am told. No value changes sign.
3. A lower limit never ends up above its upper limit.
4. The values of a group, as the old program reads them, add up to the group's total.
5. Every number is spelled in a way that I said the old program accepts, and no such spelling is
   closer, unless one of the rules above needs it.
6. The losses that I'm shown are those of the file that was written.
7. If these rules can't be kept, I'm told why, and my previous file is left as it was.

## Other rules
- A value is too large when it needs more digits before the point than any spelling has. So 99999.7
  in five columns is written as 99999, and 100000 is refused.
- A negative value is too large for a field with no room for a sign, however tiny it is, and even
  with `allow-zero`.
- A value halfway between two spellings goes away from zero.
- Of the spellings of one value, the first choice has no exponent, and then a written point. Numbers
  are aligned right, so it doesn't matter whether the old program reads blanks as zeros.
- Zero stays zero, and an empty field stays empty, even in a group.
- Limits may be written as equal when the model's weren't. Limits that cross in the model are refused.
- Sums are settled first, in the layout's order, and then limits move to make room for them. An
  integer never moves, and nor does a member of an earlier sum.
- A group that earlier sums leave no room for is settled before them instead, and keeps its closest
  spellings if those make its total. So a model is never refused for its sums if its closest
  spellings keep every rule.
- Where it costs the same, the largest member of a group takes up the difference, and then the first.
- A field can be in one `limits` line and one `sum`. A sum can't have an integer, a field with
  `allow-clamp`, or two fields of one `limits` line.
- Groups don't span kinds of record. Their keys are compared as trimmed text, or by value if the
  column is a numeric field, and an empty key is a key like any other.
- A value that changes by more than its own size gets a warning, whatever the cause.
- A warning that's sent to /dev/null counts as told. One to a closed or full standard error doesn't.
- A blank line in the CSV is skipped, but a row of empty cells is a record.
- CSV columns that no record uses are named in the report. A model with no records is refused.
- Exponents go from -999 to 999, in the model and in spellings. NaN and infinity are refused.
- A record has at most 32,760 columns, and a field at most 999 implied decimals.
- The output has to be a regular file, so that it can be read back, and can't be an input.
