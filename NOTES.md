# Notes

## Open questions about the spec
- **What does a value that's too large for its field become?** The closest spelling of 123456 in
  five columns is 99999, which is a different network. The run is refused, unless the layout says
  that the field may be clamped.
- **What does "summing correctly" mean when no total is declared?** The model's own total, as
  nearly as the group's fields can show it.
- **What is an empty number?** It's written as blanks, and counts as zero in limits and sums, since
  that's how Fortran reads it. Some study programs read blanks as "no limit".

## Rules that must always hold
1. Every record is exactly as wide as I declared, and no field spills into its neighbor.
2. A value that isn't zero never becomes zero unless I allowed it and am told. No value changes sign.
3. A lower limit never ends up above its upper limit.
4. The values of a group, as the old program reads them, add up to the group's total.
5. Every number is spelled in a way that I said the old program accepts, and no such spelling is
   closer, unless one of the rules above needs it.
6. The losses that I'm shown are those of the file that was written.
7. If these rules can't be kept, I'm told why, and my previous file is left as it was.
