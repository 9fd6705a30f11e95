# Reviews

## 2027-01-09, of 448a2eb
I found no wrong total, new extreme, wrong listing or lost value. There are three smaller bugs.

### What I tried
All of it was through a release of the C library, with callers of my own.
- 180,000 drawn columns with families, checked in exact fractions against README.md's bounds, ranges and
  listing. A quarter were at rest. They had ties, empty layers that held NaNs, thicknesses from
  subnormal to 1e298, values up to 1e300, the extreme weights and the largest tolerance. The worst used
  0.94 of the bound on a total, and 0.93 of that on a sum, both at rest.
- A known smooth answer (third order), columns turned upside down, hybrid levels at rest, and 60,000
  drifted families with and without a tiny member. It moved the others by at most 1.7 times its size.
- A million layers, quantities or members, ten million columns and indexes past 2³², and times by layout.
- Threads on interleaved columns, with each rounding mode, traps and flush-to-zero, also under
  AddressSanitizer. `air_TRY`, and README.md's three samples.

### Bugs, worst first
1. **A call wipes the model's floating-point exception flags,** if the model uses flush-to-zero, another
   rounding mode or a trap.
   - Input: on x86-64, `_MM_SET_FLUSH_ZERO_MODE(_MM_FLUSH_ZERO_ON)`, then a volatile 0.0 / 0.0, and then
     `air_remap` from thicknesses 100, 300 to 200, 200, with the values 280, 240.
   - Right: `fetestexcept(FE_INVALID)` is still set. C has a call leave its caller's flags set unless it's
     documented not to (C11 7.6), and README.md allows for those modes and mentions no such effect.
   - Seen: it's set before the call and 0 after. `FE_OVERFLOW` is lost too, and so it is with
     `air_remap_families` under `fesetround(FE_UPWARD)` or `feenableexcept(FE_DIVBYZERO)`. So a model that
     checks its flags once a step misses, with no warning, what its dynamics raised before the remap.
     In the default mode the flags are kept.
2. **A column at rest can take five times as long as one that's moved.**
   - Input: 32,768 columns (256 × 128), 40 quantities and 72 layers, laid out as
     `[quantity][layer][column]`, with values drawn from 0 to 1. The new thicknesses are 1 and then 71
     of 1400. The old ones are the same, but the first is 1 + 1e-11. To compare, begin them 1.1, 1399.9.
   - Right: "up to about twice that time", as README.md says under Speed.
   - Seen, as the best of five on an Intel Xeon, twice: 5.7 and 6.4 s at rest, and 1.4 and 1.2 s moved. With
     32,400 columns it's about three times. With 65,536 and like thicknesses it was 12.4 s against 2.5.
     In the layouts that keep a column together it's about twice.
3. **With a tolerance, a column gets other answers upside down,** if new layers tie for the thickest, as
   even ones do.
   - Input: thicknesses of 1, 1, 1, 1.08 become 2, 2, with the values 0, 0, 100, 100 and t = 0.05. Then
     the same with every list reversed.
   - Right: the same answers, reversed. NOTES.md says that neither end of a column is special, and
     README.md that they're the same within rounding.
   - Seen: 3.846, 100 one way and 0, 100 the other. With the advised t = 1e-6, where 1, 1, 1, 1.000003
     become 1, 1, 1, 1, the second value is 0.0003 one way and 0 the other. Both are within the bound.

### For the owner to decide
The first three are deliberate, and follow from NOTES.md's open questions and rules.
- **Ordinary levels at rest can still change bits,** though the ticket says that every quantity keeps
  them. I drew 1,000 columns of 72 layers, with a top layer of about 0.4 Pa, whose old thicknesses are
  differences of edges summed from the ground. All were at rest. A tracer that's all in the top layer
  changed in 377, and one in the top three layers in 6, by up to 3e-11. Heat never did. So such a run
  can't be checked against its start bit for bit, and nothing is listed to say why.
- **At rest, a trace can change its family by a lot.** Thicknesses of 1, 1e-18, 1 become 1, 2e-18, 1.
  The shares are 0.2, 0.9, 0.2, then 0.8, 0.1 − x, 0.8, then 0, x, 0. With x = 0 they all stay. With
  x = 1e-10, the 0.9 becomes 0.55. README.md says that a tiny member disturbs the others by about its size.
- **At rest, a stale value in an empty layer can become data,** though README.md says that it's ignored.
  Thicknesses of 1, 1, 0, 1, 1 become 1, 1, 1e-18, 1, 1, with the values 290, 280, 260, 270, 260. The
  stale 260 is in range, so it stays. The next remap, to 1, 0.5, 0.5, 0.5, 0.5, 1, then gives 287.5, 272.5,
  270, 270 in the inner layers. Had it been a NaN, they'd be 282.5, 277.5, 272.5, 267.5.
- **A sound call with families raises `FE_INVALID` and `FE_DIVBYZERO`** in the default mode, as README.md's
  own sample does. The answers are right, but a model that checks its flags gets a false alarm.
- **README.md's advice on `air_TRY` is easy to follow into an abort.** After `air_TRY(&heap, …)`, freeing the
  list as its sample does ends with "free(): invalid pointer". Only the generated header says that a value
  has to stay with its heap. With `air_TRY(NULL, …)` it's fine.
- **A part can exceed its whole in the last bit,** as README.md allows: in 37 of 20,000 small columns of
  whole numbers. A model that takes the root or logarithm of whole − part has to limit it first.
- **A fill value spreads with no warning,** as README.md says. If 1, 1, 1 become 1.001, 0.999, 1, the values
  280, 9.97e36, 260 give 9.96e33 in the first layer, and nothing is listed.
