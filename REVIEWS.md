# Reviews

## 2027-01-09, of 448a2eb
I found no wrong total, new extreme, wrong listing or lost value. There are three smaller bugs.

### What I tried
All of it was through a release of the C library, with callers of my own.
- 180,000 drawn columns with families, checked in exact fractions against README.md's bounds, ranges and
  listing. A quarter were at rest. They had ties, empty layers that held NaNs, thicknesses from
  subnormal to 1e298, values up to 1e300, the extreme weights and the largest tolerance. The worst used
  0.94 of the bound on a total, and 0.93 of that on a sum, both at rest.
- A known smooth answer (third order), columns turned upside down, hybrid levels at rest, and 60,000
  drifted families with and without a tiny member. It moved the others by at most 1.7 times its size.
- A million layers, quantities or members, ten million columns and indexes past 2³², and times by layout.
- Threads on interleaved columns, with each rounding mode, traps and flush-to-zero, also under
  AddressSanitizer. `air_TRY`, and README.md's three samples.

### Bugs, worst first
1. **A call wipes the model's floating-point exception flags,** if the model uses flush-to-zero, another
   rounding mode or a trap.
   - Input: on x86-64, `_MM_SET_FLUSH_ZERO_MODE(_MM_FLUSH_ZERO_ON)`, then a volatile 0.0 / 0.0, and then
     `air_remap` from thicknesses 100, 300 to 200, 200, with the values 280, 240.
   - Right: `fetestexcept(FE_INVALID)` is still set. C has a call leave its caller's flags set unless it's
     documented not to (C11 7.6), and README.md allows for those modes and mentions no such effect.
   - Seen: it's set before the call and 0 after. `FE_OVERFLOW` is lost too, and so it is with
     `air_remap_families` under `fesetround(FE_UPWARD)` or `feenableexcept(FE_DIVBYZERO)`. So a model that
     checks its flags once a step misses, with no warning, what its dynamics raised before the remap.
     In the default mode the flags are kept.
2. **A column at rest can take five times as long as one that's moved.**
   - Input: 32,768 columns (256 × 128), 40 quantities and 72 layers, laid out as
     `[quantity][layer][column]`, with values drawn from 0 to 1. The new thicknesses are 1 and then 71
     of 1400. The old ones are the same, but the first is 1 + 1e-11. To compare, begin them 1.1, 1399.9.
   - Right: "up to about twice that time", as README.md says under Speed.
   - Seen, as the best of five on an Intel Xeon, twice: 5.7 and 6.4 s at rest, and 1.4 and 1.2 s moved. With
     32,400 columns it's about three times. With 65,536 and like thicknesses it was 12.4 s against 2.5.
     In the layouts that keep a column together it's about twice.
3. **With a tolerance, a column gets other answers upside down,** if new layers tie for the thickest, as
   even ones do.
   - Input: thicknesses of 1, 1, 1, 1.08 become 2, 2, with the values 0, 0, 100, 100 and t = 0.05. Then
     the same with every list reversed.
   - Right: the same answers, reversed. NOTES.md says that neither end of a column is special, and
     README.md that they're the same within rounding.
   - Seen: 3.846, 100 one way and 0, 100 the other. With the advised t = 1e-6, where 1, 1, 1, 1.000003
     become 1, 1, 1, 1, the second value is 0.0003 one way and 0 the other. Both are within the bound.

### For the owner to decide
The first three are deliberate, and follow from NOTES.md's open questions and rules.
- **Ordinary levels at rest can still change bits,** though the ticket says that every quantity keeps
  them. I drew 1,000 columns of 72 layers, with a top layer of about 0.4 Pa, whose old thicknesses are
  differences of edges summed from the ground. All were at rest. A tracer that's all in the top layer
  changed in 377, and one in the top three layers in 6, by up to 3e-11. Heat never did. So such a run
  can't be checked against its start bit for bit, and nothing is listed to say why.
- **At rest, a trace can change its family by a lot.** Thicknesses of 1, 1e-18, 1 become 1, 2e-18, 1.
  The shares are 0.2, 0.9, 0.2, then 0.8, 0.1 − x, 0.8, then 0, x, 0. With x = 0 they all stay. With
  x = 1e-10, the 0.9 becomes 0.55. README.md says that a tiny member disturbs the others by about its size.
- **At rest, a stale value in an empty layer can become data,** though README.md says that it's ignored.
  Thicknesses of 1, 1, 0, 1, 1 become 1, 1, 1e-18, 1, 1, with the values 290, 280, 260, 270, 260. The
  stale 260 is in range, so it stays. The next remap, to 1, 0.5, 0.5, 0.5, 0.5, 1, then gives 287.5, 272.5,
  270, 270 in the inner layers. Had it been a NaN, they'd be 282.5, 277.5, 272.5, 267.5.
- **A sound call with families raises `FE_INVALID` and `FE_DIVBYZERO`** in the default mode, as README.md's
  own sample does. The answers are right, but a model that checks its flags gets a false alarm.
- **README.md's advice on `air_TRY` is easy to follow into an abort.** After `air_TRY(&heap, …)`, freeing the
  list as its sample does ends with "free(): invalid pointer". Only the generated header says that a value
  has to stay with its heap. With `air_TRY(NULL, …)` it's fine.
- **A part can exceed its whole in the last bit,** as README.md allows: in 37 of 20,000 small columns of
  whole numbers. A model that takes the root or logarithm of whole − part has to limit it first.
- **A fill value spreads with no warning,** as README.md says. If 1, 1, 1 become 1.001, 0.999, 1, the values
  280, 9.97e36, 260 give 9.96e33 in the first layer, and nothing is listed.

## 2027-01-09, a second review, of cec78fc
I found no wrong total, new extreme, wrong listing or lost value either. There are two more small bugs.
The code is as it was for the first review, so its three still stand.

### What I tried
All of it was through a release of the C library, and on what the first review left out.
- Two million drawn columns, two in five of them at rest, against a release of ddb13f9, from before the
  ticket. The lists were the same. Each quantity got that release's bits, or at rest kept its own.
  Drifted columns took 0.94 to 1.07 times as long, in 40 shapes of call.
- Long runs, of up to 300,000 round trips, with families, small drifts and single precision.
- 400,000 families with one thing changed that shouldn't matter: a unit, an offset, the weights' scale,
  the members' order, a member or the new layers split in two, or empty old layers put in.
- The plain, AVX2 and AVX-512 code, which gave the same bits. C99 and later, C++, `-Ofast` with `-flto`,
  Valgrind, ThreadSanitizer, and arrays that begin or end at an unreadable page.
- The memory that a call takes, a heap's limit at every 8 bytes, one call for each column or block of 16,
  a million families, and null or empty slices.

### Bugs, worst first
1. **Over a run, the library's own rounding noise flattens a trace in a family.**
   - Input: 72 layers of 1000 become the same, but with 1010 first and 990 last, and then go back. In
     layer k, from 0, x is 1e-13 × sin²(π k ÷ 71). The shares 1 − x and x are a family with weights of 1,
     and a copy of x is in none. Each call gets the last one's answers.
   - Right: x and its copy stay the same. The sum is constant but for rounding, and "rounding noise
     flattens nothing" (NOTES.md's rule 11, and README.md).
   - Seen: they part in the seventh round trip. After 100, x is up to 0.8% of its peak from where it
     began, and its copy 0.079%. After 10,000 it's 3.9% against 0.29%. With a peak of 1e-12 it's 1.2%
     against 0.29%, and with 1e-9 it hardly shows. If the first share is set to 1 − x before each call,
     x and its copy have the same bits throughout, so nothing but noise from earlier calls is at work.
2. **With few quantities, a call takes up to eleven times the memory that README.md says.**
   - Input: 16 columns of one quantity and a million layers, laid out as `[layer][column]`, which is
     128 MB. The thicknesses of 1 become the same, but with 1.5 first and 0.5 last.
   - Right: about 128 MB more, for "working copies of up to 16 columns, and 16 bytes a column".
   - Seen: 1,416 MB more. One such column, of 8 MB, takes 456 MB. With 72 layers the 16 columns are 9 KB,
     and the call runs out of memory under a heap's limit of 100 KB. With 40 quantities README.md is
     about right.

### For the owner to decide
- **Calling once for each array, as README.md advises, can leave a column on two layerings,** which
  NOTES.md says never happens. Thicknesses of 100, 300 become 200, 200. Heat of 280, 240 is moved to
  260, 240, and then moisture of 8, NaN is listed and left. Whichever thicknesses the model keeps for
  that column, one quantity is on the wrong ones, and README.md doesn't warn of it.
- **The advised t = 1e-6 can refuse a sound model in single precision,** if it gets its surface pressure
  by adding up the old thicknesses in floats. Take 137 old layers of 99991 ÷ 137, and new ones that are
  differences of that sum × (k ÷ 137), all in floats. The totals differ by 1.8e-6, and it's listed. So were
  43% of such columns at other pressures, and 20% with 100 layers. None was with 72, or with uneven layers.
- **The bounds are for one call, and rounding can add up in one direction.** With the same small drift in
  each of 300,000 round trips, shares that began at a sum of 1 were up to 8e-11 off it, in step with the
  number of calls, and a total was 2e-11 off. README.md says that "a constant sum stays constant".
- **Values needn't be subnormal to be slow.** Smooth ones near 1e-305 took four to five times as long as
  ones near 1e-300, so README.md's advice to zero what's under 2e-308 doesn't go quite far enough.
