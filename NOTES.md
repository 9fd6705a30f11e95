# Notes

## Open questions
None.

## What must always hold
1. A column's total of each quantity stays the same, within the stated bound, whatever the tolerance,
   in a family or not. So no amount passes from one member to another.
2. No value leaves the range that its quantity had in its column, in a family or not.
3. Identical layerings give back identical bits. So does a column at rest, however often it's remapped:
   one whose layerings have as many layers, each within 4 ε H of its old thickness, and in which no
   empty layer gains air. But rules 1, 2 and 10 come first, so a quantity whose old values would break
   one is moved as in any other column. A column that isn't at rest is moved whole.
4. A column whose thickness totals differ by more than rounding and the call's tolerance allow is left
   untouched and is listed. A sound column is never listed.
5. Nothing else in the model's memory changes, and no count, stride or number crashes the model,
   unless memory runs out. Wherever a grid's thicknesses lie, it has a call that doesn't abort, and
   that does just what it would with copies of them.
6. A column's answer depends on that column alone, and a quantity's on no quantity outside its own
   family, however the model lays out or splits up its data, or orders its families.
7. A call that fails or runs out of memory has changed nothing, so it's safe to make it again.
8. A tolerance only decides which columns are refused. It never changes a moved column's bits, or what
   stays in a column at rest.
9. A caller that names no families compiles unchanged, gets the same bits and the same list, and is no
   slower. So its C types gain no fields, and new failures go at the end of `BadLayout`.
10. A family's sum never leaves the range that it had in its column, within the stated bound. Within an
    old layer, the sum's profile stays in the range of that layer's sum and its neighbors'.
11. Members give way only as the sum needs, and noise in it flattens nothing, up to the stated limit.
    A tiny member disturbs the others by about its own size, though at rest it may decide whether its
    family is moved. A quantity in no family, or alone in one, gets the bits that it would with no
    families.
12. Families never change which columns are listed, or why.
13. No answer in a layer with air depends on what an old layer with no air held, at rest or not.
14. A model that follows README.md loses no floating-point flag, in any mode, and never has a column on
    two layerings.

## Other rules
- The top and bottom layers are flat. They have a neighbor on one side only, and making no new extremes
  matters more than their accuracy.
- A bad value in one quantity holds back all of the call's quantities in that column (rule 14). Outside
  a family, it's the one way in which quantities affect each other (rule 6).
- A finite fill value, such as 9.97e36, in a layer with air is data.
- A column with several faults is listed once. A bad thickness comes first, then totals that
  disagree, and then a bad value.
- A column at rest is still checked, so a NaN in it gets it listed. Where a quantity stays, the new
  layers with no air keep whatever they held, and don't get the profile's value.
- At rest, a member that has to be moved takes the rest of its family with it only if the sum needs
  that. The sum does if, in some layer, it would be outside the old sums of that layer and its
  neighbors with air.
- Whether a quantity at rest would break a bound is worked out in doubles. To be safe, it's moved once
  it would use over 15/16 of the bound, with no tolerance.
- If the new layering is the shorter, the values past its last layer stay as they were.
- A new layer with no air that lies just on a jump in the profile gets the value from one side of it.
- Neither end of a column is special, so the layers may run from the ground up.
- A negative starting index is a bad layout even in a call with no columns, as a negative stride is.
  An index beyond the array only matters if the call uses something there.
- The tolerance is checked even in a call with no columns. A tolerance of −0 is 0.
- A family's sum needn't get the profile that it would by itself. Any that runs one way between its
  neighbors will do, so members that add up to a steeper or gentler one are left alone.
- A family of one is checked like any other, so its weight has to be allowed though it's never used.
- A call with several faults names a fault of its grid before any of its families'.
