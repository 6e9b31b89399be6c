# Reviews

## 2027-01-07, at b7ed99e

### Bugs
**1. A bound that rounds a decimal with `floor` or `ceil` can be in doubt by a whole unit.**

    a = 0.3
    {x < floor(10a): x - 2.5, 4}

- Right: the bound is 3, so from 2 to 3 the curve is just `x - 2.5`. At x = 2.5 (keys `>>....`) y is 0, and `r` confirms a root there. The ticket allows any formula without x or braces as a bound, and rule 12 in NOTES.md holds away from the bounds. NOTES.md excuses only what's within rounding of a bound that isn't a float, and this is half a unit from 3.
- Seen: both pieces are drawn from 2 to 3, with no shading. The status line says "y may step here" at 2 and at 2.5, and `r` says "Possible root at x ≈ 2.5 (the curve may break)".
- Likewise, `{x < floor(10a): 1, x - 2.5}` has no root but gets a possible one at 2.5, and `{x < floor(10a): 1, x >= 3: 2}` has no gap but is shaded from 2 to 3. `ceil(10a)` does it from 3 to 4, and `floor(log(1000))` does it with no parameter. Without braces, `floor(10a)` is drawn as two whole lines, at 2 and 3.

**2. Two lines that are pasted into the input line are run together into one formula.**

In a file with just `x`, press `n`, paste `sin(x)` and `cos(x)` as two lines, and press Enter and `s`.

- Right: it's refused. NOTES.md says of a typed line, "A line break in it is a mistake." A pasted U+2028 does get that message.
- Seen, with LF or CR between them: no mistake is shown, and the product `sin(x) cos(x)` is drawn and saved. `x + 1` and `x - 1` become `x + 1 x - 1`. If the first line has a comment, as in lesson.txt, the second formula becomes part of the comment and isn't drawn.

### For the owner to decide
README.md or NOTES.md allows for each of these, but they could hurt a lesson.
- A single point in a shaded column is never drawn. `{x < 1: (x^2-1)/(x-1), x > 1: (x^2-1)/(x-1), 3}` has no dot at (1, 3), though the status line says y = 3. README.md's advice to zoom in doesn't help. `{1 <= x <= 1: 3}` has no dot either.
- A plain root on a bound, as in `{x < 1: x - 1, 2x - 2}`, is only possible, and "the curve may break" is said of a curve that's continuous.
- `{x < 1: 0, 1} + {x < 1: 1, 0}` is always 1, but has a possible root at 1.
- Curves that share a piece make `c` slow. With 30 lines `{x < 0: sin(x)^2 + cos(x)^2, x + N}`, for N from 0 to 29, each `C` took about 15 s.
- `q` drops unsaved changes without asking.
- A save through one of two hard links leaves the other with the old formulas.

### What else was tried
All of it was in the built program, on a terminal, and found nothing more.
- 600 random formulas in nested pieces against a separate model: their values, and their roots and crossings in both directions, followed by random moves and deep zooms.
- 100 random files without braces against the program from before pieces, and against the same formula as one piece among others. The screens were the same.
- 60 random runs of keys, pressed slowly and all at once, and then zoomed in and out. Screens down to 1 by 1, and resizing.
- Textbook formulas in pieces, shifted copies, stretches of zeros, malformed braces, and the longest and deepest formulas and bounds.
- Saving through a symbolic link, to a pipe, with mixed line ends or a byte order mark, and after the file was changed, emptied, deleted or put back.

Saving without permission to write wasn't tried, since the review ran as root.
