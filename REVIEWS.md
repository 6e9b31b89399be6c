# Reviews

## 2027-01-07, at b7ed99e

### Bugs
**1. A bound that rounds a decimal with `floor` or `ceil` can be in doubt by a whole unit.**

    a = 0.3
    {x < floor(10a): x - 2.5, 4}

- Right: the bound is 3, so from 2 to 3 the curve is just `x - 2.5`. At x = 2.5 (keys `>>....`) y is 0, and `r` confirms a root there. The ticket allows any formula without x or braces as a bound, and rule 12 in NOTES.md holds away from the bounds. NOTES.md excuses only what's within rounding of a bound that isn't a float, and this is half a unit from 3.
- Seen: both pieces are drawn from 2 to 3, with no shading. The status line says "y may step here" at 2 and at 2.5, and `r` says "Possible root at x ≈ 2.5 (the curve may break)".
- Likewise, `{x < floor(10a): 1, x - 2.5}` has no root but gets a possible one at 2.5, and `{x < floor(10a): 1, x >= 3: 2}` has no gap but is shaded from 2 to 3. `ceil(10a)` does it from 3 to 4, and `floor(log(1000))` does it with no parameter. Without braces, `floor(10a)` is drawn as two whole lines, at 2 and 3.

**2. Two lines that are pasted into the input line are run together into one formula.**

In a file with just `x`, press `n`, paste `sin(x)` and `cos(x)` as two lines, and press Enter and `s`.

- Right: it's refused. NOTES.md says of a typed line, "A line break in it is a mistake." A pasted U+2028 does get that message.
- Seen, with LF or CR between them: no mistake is shown, and the product `sin(x) cos(x)` is drawn and saved. `x + 1` and `x - 1` become `x + 1 x - 1`. If the first line has a comment, as in lesson.txt, the second formula becomes part of the comment and isn't drawn.

### For the owner to decide
README.md or NOTES.md allows for each of these, but they could hurt a lesson.
- A single point in a shaded column is never drawn. `{x < 1: (x^2-1)/(x-1), x > 1: (x^2-1)/(x-1), 3}` has no dot at (1, 3), though the status line says y = 3. README.md's advice to zoom in doesn't help. `{1 <= x <= 1: 3}` has no dot either.
- A plain root on a bound, as in `{x < 1: x - 1, 2x - 2}`, is only possible, and "the curve may break" is said of a curve that's continuous.
- `{x < 1: 0, 1} + {x < 1: 1, 0}` is always 1, but has a possible root at 1.
- Curves that share a piece make `c` slow. With 30 lines `{x < 0: sin(x)^2 + cos(x)^2, x + N}`, for N from 0 to 29, each `C` took about 15 s.
- `q` drops unsaved changes without asking.
- A save through one of two hard links leaves the other with the old formulas.

### What else was tried
All of it was in the built program, on a terminal, and found nothing more.
- 600 random formulas in nested pieces against a separate model: their values, and their roots and crossings in both directions, followed by random moves and deep zooms.
- 100 random files without braces against the program from before pieces, and against the same formula as one piece among others. The screens were the same.
- 60 random runs of keys, pressed slowly and all at once, and then zoomed in and out. Screens down to 1 by 1, and resizing.
- Textbook formulas in pieces, shifted copies, stretches of zeros, malformed braces, and the longest and deepest formulas and bounds.
- Saving through a symbolic link, to a pipe, with mixed line ends or a byte order mark, and after the file was changed, emptied, deleted or put back.

Saving without permission to write wasn't tried, since the review ran as root.

## 2027-01-07, at 8d922b5
The code hasn't changed since the review above, so its two bugs are still open.

### Bugs
**1. A number with − in its exponent is read as another number, with no warning.**

    x - 1.5e−3

The second minus is − (U+2212), as in a number that's copied from a document.

- Right: `r` confirms a root at 0.0015, as it does with `-`. README.md allows numbers such as `1.5e-3`, and NOTES.md says that − can be used too. Showing a mistake would also be safe.
- Seen: "Confirmed root at x ≈ 7.077422743", which is the root of x - 1.5·e - 3. Likewise `2e−1` is 4.436563657, though NOTES.md says that `2e-1` is 0.2.

**2. Simple roots that are a whole unit apart are made into one stop, and the cursor passes one of them.**

    x^6 - 315x^5 + 41335x^4 - 2892225x^3 + 113809024x^2 - 2387965020x + 20872566000

That's (x - 50)(x - 51)…(x - 55), multiplied out. Press `r` six times in the first view.

- Right: six confirmed stops, one for each root. NOTES.md says that simple roots are each a stop, and these are eight dots apart. Rounding doesn't hide them: the status line gives y as exactly -3.515625, 4.921875 and -14.765625 at 52.5, 53.5 and 54.5.
- Seen: the fourth stop is "Possible root between x ≈ 52.928 and 54.246 (no change of sign)", where the sign changes twice. The fifth is a possible root at 54.33, where there's none, and the sixth is 55. So 53 and 54 are never confirmed, and the cursor doesn't stop at 54.
- Likewise, after `--`, the quintic with roots 100 to 104, `x^5 - 510x^4 + 104035x^3 - 10610550x^2 + 541060024x - 11035502400`, has all five in one "Confirmed root". The Chebyshev polynomial of degree 20, written out, has its last four roots in one possible stop.

**3. A flat root or crossing isn't confirmed if the cursor starts on it, and is then stopped at twice.**

    sin(x)
    x - x^3/6

Press `c` and then `C` in the first view.

- Right: `c` confirms the crossing at 0, and `C` finds no other, as with `exp(x)` and `1+x+x^2/2`. NOTES.md says that a stop is widened by up to a sixteenth of a dot to find the sign, and at that distance the program gives the difference as -2.4253e-13 and 2.4253e-13.
- Seen: "Possible crossing between x ≈ 0 and 0.0256 (too close to tell)", and then "Possible crossing between x ≈ -0.0276 and 0". From x = 1, x = -1 or just one dot to the left, the same crossing is confirmed.
- The cursor starts at 0, so this is the first thing that a lesson on Taylor polynomials sees. Zooming in makes it worse: after `++++`, `exp(x)` and `1+x+x^2/2` are only possible too. So is the root of `x^3-3x^2+3x-1` after `>++++r`.

### For the owner to decide
README.md or NOTES.md allows for each of these, but they could hurt a lesson.
- Once `a`, `r` and `c` are parameters, `arctan(x)` and `arcsin(x)` are no longer mistakes, and are drawn as products such as a·r·c·tan(x). So is `sec(x)`, with `s` and `c`. README.md's warning covers only the opposite case, `asin(x)`.
- `e = 0.5` and `A = 2` look like parameters, but are drawn as level lines, with no mistake shown.
- A curve can be far more than "too thick". Around x = 53, the polynomial in bug 2 is a solid block, 25 cells wide and as high as the screen, with no shading or message to say that it's in doubt.
- Curves can get possible crossings long before they're too close or too large for floats. `e^x` and `exp(x)+1` are always 1 apart, but `c` stops at 18.95, 19.05 and 19.15.

### What else was tried
All of it was in the built program, on a terminal, and found nothing more.
- About 1,200 random formulas without braces against 60-digit arithmetic: their roots at five zooms, and their dots and shading in the first view.
- About 500 random files with numbers at the limits of floats, under random keys and zooms of up to 1,000 steps. Nothing panicked.
- Textbook curves with holes, poles and steps, the same curve twice, and about 80 odd ways of writing a line. Files in UTF-16 and Latin-1.
- Saving to a read-only file or folder, past a limit on size, under odd and very long names, from two copies of the program, and after the folder was moved or the file became a folder or a pipe.
- Signals, a closed terminal, suspending and resuming, redirected input and output, keys behind the help, and the input line's editing keys.
