# Function Graph Explorer

This program draws the graphs of formulas in a terminal, for a math teacher to explore with a class. You write the formulas in a file, roam their graphs with the arrow keys, and jump to their roots and crossings with a single key.

It's made to show what plotting a few points can miss. A place where a formula is undefined, or too large to work out, is shaded ░, and anywhere else even a spike a millionth wide is drawn. It can do that because it works out a range for all of a formula's values in each column of dots, by interval arithmetic.

## An example
You need Stet to build it, and a terminal whose font has Braille patterns. In this folder, build the program, write a file of two formulas, and open it:

    stet build -o tmp/graphs
    printf 'y = x^2 - 2\ny = x\n' > tmp/first.txt
    tmp/graphs tmp/first.txt

The cursor starts on the first curve, at x = 0. Press `r` to go to its next root on the right. The status line, under the graph, says:

    Confirmed root at x ≈ 1.4142135624

Now press `c` to go on to its next crossing with the other curve:

    Confirmed crossing at x ≈ 2, y ≈ 2 with y = x

Press `?` to see the other keys, and `q` to quit. For a longer lesson, with a hole, a pole, a spike and parameters, run `tmp/graphs lesson.txt`.

## Formulas
The file has one formula in x on each line, and `#` starts a comment.

    y = x^3/8 - x
    f(x) = 2sin(pi x)/x    # a label is optional
    (x + 1)(x - 1)

There are `+ - * / ^`, `pi`, `e`, numbers such as `1.5e-3`, and the functions `sin cos tan asin acos atan exp ln log sqrt cbrt abs floor ceil sign`. Angles are in radians, and `log` is to base 10. A function needs its brackets. If the file has mistakes, the program lists them by line and column, and doesn't start.

A part of a formula that has only decimal numbers, parameters, brackets, sums, differences, products and quotients, and comes to exactly a whole number, counts as that number. So with `a = 0.3`, `floor(10a)` is 3, and `x^(10a)` is `x^3`.

## Pieces
Braces hold a function that's given in pieces, separated by commas. A piece is a condition, a colon and a formula. The last may be just a formula, which covers every other x.

    f(x) = {x < 1: x^2, x <= 3: 2 - x, -1}
    y = 2{0 <= x < pi/2: sin(x)}

A condition is x, then `<`, `<=`, `>` or `>=`, then a bound. It may also put x between two bounds, with `<` or `<=` on each side. `≤` and `≥` work too. A bound is any formula without x or braces, such as `-2`, `pi/2` or `a + 1`.

At each x, the first piece whose condition holds gives the value. There's no value if no condition holds, or if a condition that's reached has a bound with no value.

Braces can stand wherever a formula in brackets can, even inside a piece. A function still needs its own brackets, as in `sin({x > 0: x})`.

## Parameters
A parameter is a letter that stands for a number, wherever `pi` could. It's defined once, anywhere in the file, and isn't drawn.

    a = 2
    b = -1 step 0.25
    y = ax^2 + bx + 1

Any lowercase letter but `x`, `y` and `e` will do. The numbers are plain decimals, with at most six digits on each side of the point, and the step is 0.1 unless it's given. A line that uses x, such as `g = x^2`, is a formula with a label.

**Careful:** function names and `pi` are read first. So `asin(x)` is the arcsine even if `a` is a parameter, and you have to write `a sin(x)` for the product. The same goes for `acos` and `atan`.

## Keys
| Key | What it does |
|-|-|
| arrows | Roam |
| `+` `-` | Zoom in and out, around the cursor |
| `]` `[` | Stretch and squash the y axis |
| `,` `.` and `<` `>` | Move the cursor by one dot, or by eight |
| `r` `R` | Go to the next root on the right, or the left |
| `c` `C` | Go to the next crossing on the right, or the left |
| Enter | Bring the cursor's point to the middle |
| `0` | Go back to the first view |
| Tab, Shift-Tab | Trace another formula |
| Space | Keep this curve drawn ● while another is traced, or not ○ |
| `o` | Draw only this curve, or all of them again |
| `p` `P` | Choose the next parameter ▸, or the one before |
| `u` `d` | Move the chosen parameter up or down a step |
| `n` | Type a new formula, or a parameter's line to define or set it |
| `e` | Edit the traced formula, or empty the line to delete it |
| `s` | Save the formulas and values to the file |
| `?` `q` | Help, and quit without saving |

While you type, Enter accepts the line and Esc cancels it. Ctrl-U erases back to its start. You can paste a line, but two at once are refused.

A save keeps every comment and every line that you haven't changed. If the file can't be written, or another program has changed it, `s` says so and leaves it as it is.

A root is **confirmed** where the sign changes over an unbroken stretch. Any other candidate is **possible**, and the status line says why: the curve may only touch zero, it may break there, it's too close to tell, or it's too large to work out.

A curve doesn't cross a copy of itself that's been moved up or down, such as `2^x` and `2^x + 1`. The two have to be written alike, apart from plain numbers that are added or subtracted at the front or the end. That goes for each piece too, where it applies.

## Limits
**Reading a file**
- There's no function `arctan` or `sec`. Once `a`, `r` and `c` are parameters, `arctan(x)` is read as their product with `tan(x)`, and no mistake is shown. Likewise `sec(x)` is a product once `s` and `c` are parameters.
- `A = 2` and `e = 0.5` look like parameters, but they're drawn as level lines.

**Roots and crossings**
- Curves that aren't shifted copies may get possible crossings that aren't real, where they come very close, grow very large or share a pole. `1/x` and `2/x` get one at 0.
- Some polynomials are too hard when they're multiplied out, since their terms nearly cancel. (x - 50)…(x - 55) is searched well, but (x - 1)…(x - 20) and (x - 4000)…(x - 4003) aren't. Several roots may then share a stop, and there may be possible roots that aren't real. Even one that's searched well may be drawn as a solid block around its roots. Write it in factors to avoid all that.
- A flat root or crossing has a stop as wide as the doubt around it, which can be several dots for a Taylor polynomial, or the whole screen in a deep zoom. In a formula with hundreds of terms, it may be only possible, and take several stops.
- A root or a crossing right on a bound between pieces is only possible, even where the pieces meet. Where two braces have the same bound, there may be stray dots, shading or a possible crossing there that isn't real.

**Drawing**
- A narrow spike may be missing from a shaded column. Zoom in to move it clear of the shading.
- A single point in a shaded column has no dot, and zooming doesn't help. So `{1 <= x <= 1: 3}` draws no dot, though the status line says y = 3 at x = 1.
- A curve may be drawn with dots that aren't on it. `floor(2x) - 2floor(x)` is only ever 0 or 1, but has stray dots at -1 and 2, where both of its parts step.
- Only arithmetic on decimals is known to come to a whole number. Anything with a function, a power, `pi` or `e` may stay in doubt, so `floor(log(1000))` is drawn as two lines, at 2 and 3. So may numbers of extreme length or size, which take more than about 100 digits to write out or as a fraction, and whole numbers above 2^53.
- A bound's column may be shaded though the formula is defined there. That happens if a piece has no value on its own bound, as in `{x > 0: ln(x), 0}`, or within rounding of it, as in `{x < 0.1: 0, sqrt(x - 0.1)}`. It also happens if a bound that isn't a float is written in two ways, as in `{x < pi/2: 1, x >= 0.5pi: 2}`.

**Speed**
- A very long formula moves slowly. A sum of 100 step functions takes a few seconds for each move in a large window. Keys that you press meanwhile all count, in order, and the screen then skips to where they lead.
- A held `r` or `c` makes one search for each press. That's usually instant, but 30 presses of `c` on `2^x` and `2^(x+1)` take about 4 seconds.
- Many curves that share a piece make `c` slow. With 30 of them, one search took 13 seconds.

**Pasting and saving**
- A few terminals don't mark what's pasted. There a pasted CR counts as Enter, and what follows it counts as keys.
- Once another program has changed the file, `s` keeps refusing to save, unless the file is put back as it was.
- A save checks the file just before it replaces it. A change that another program makes in that very instant can be lost.
- A save through one of two hard links leaves the other as it was.

## What's proved
A proof covers every formula and every view, where a test tries only some. In short, these things are proved:
- No part of a curve in view is left out of a column that isn't shaded, and a curve isn't joined across a division by zero.
- A root or a crossing is called confirmed only where the sign changes over an unbroken stretch.
- A jump doesn't skip a root or a crossing without having reported it, though one report may cover several. The exception is a pair of curves that are taken for shifted copies, which isn't searched.
- Zooming in and back out restores the view, and stepping a parameter up and back restores its value.
- Only `s` writes to your file.

The first three rest on the ranges that the program works out for a formula. That those ranges are right is only tested, and so is the way from the dots to the characters on your screen. It isn't proved that the program never crashes or hangs.

The rest of this section gives the exact terms, for a programmer. The proofs are about calls that return. The prover has no real numbers, so those about formulas take the ranges and slopes that the interval arithmetic gives as true. src/truth.stet says exactly what a value, a root and a pole then mean. They cover the numbers between two floats too. "Found unbroken" means that the arithmetic shows a stretch to have no gap, pole or step.

**Drawing**
- Every value that a formula takes in a column gets its dot, unless it's off the screen or the column is shaded.
- A column is shaded wherever a part of the formula is outside its domain or at a pole. In braces, only the pieces that may apply there count, and a place that's been found to have no piece is shaded too.
- A column that's found unbroken isn't shaded, unless its range has overflowed and reaches the screen.
- A column gets no dot of a curve that has a pole there, whether from `/`, `tan` or a negative power. What's picked from each side of the pole goes to the neighbor on that side.
- A column of cells has all the dots of its curves and no others. It shows ░ exactly when one of them is shaded there, whatever is drawn over it.
- A plot that's kept for reuse is never out of date.

**Pieces**

Each bound is worked out as a range, inside which the piece on either side may apply. It isn't proved that this range is narrow. It's usually just rounding, but that of `floor(log(1000))` is all of 2 to 3.
- Over a stretch where only one piece may apply, a formula has exactly the ranges and slopes that it would have with just that piece. That's only tested of the tighter slopes that a search works out for polynomials.
- A stretch where two pieces of the same braces may apply is never found unbroken, so no root or crossing is confirmed across it.
- A condition, as it's been read, takes exactly the x that meet it and that no earlier piece has taken. It leaves the rest to the later pieces. This one covers only floats, and not those inside the range of a bound that's in doubt.

**The cursor**

A stop is the stretch of x that a jump reports as one root or crossing. A wide one may hold several.
- A jump to a root passes no root by more than a millionth of a dot, and a jump to a crossing likewise passes none with any curve that's drawn. When a jump finds nothing, it has overlooked nothing as far as it searched. That holds after any turns, zooms and changes of curve, with two exceptions:
  - Crossings aren't looked for where the other curve is taken for a shifted copy. Recognizing those is only tested.
  - The cursor may pass what's inside the stop that it goes to, or inside one that it has already been to. An earlier stop no longer counts if the cursor turns back outside it, and nor does a root in it that zooming in has put more than a sixteenth of a dot ahead.
- The status line says "Confirmed" exactly when it reports a stop over which the traced formula, or its difference from the other curve, is found unbroken, with its two ends strictly on opposite sides of zero. It calls any other stop "Possible". The cursor is inside the stop.
- A message that a jump found nothing is gone once the cursor, the zoom along x or the choice of curves changes.
- An x or y that's rounded for the status line is within a hundredth of a dot of the range that was worked out for it. That range may be many dots wide in a deep zoom, so the number can be further than that from the truth.

**Zooming**
- After any zoom, the opposite zoom is allowed and restores exactly the same position and scale. A zoom is refused only at the limit of what floats can show, and then the view stays as it was.

**Changes**
- A step moves the chosen parameter by exactly its step and leaves the others alone, and the opposite step restores it. It's refused only beyond six digits, and then changes nothing but the message.
- After a step, each curve is what its text reads as with the values of now.
- After any change to a formula or a value, no earlier plot, stop, search or message is left. The picture has the same position and scale, until it makes room for a first parameter's row, and the cursor has the same x.
- A typed line that's refused changes nothing.
- Nothing but `s` writes to a file.

## What's only tested
The rest isn't proved. Tests try it on chosen examples and on random ones, so a rare mistake could have gone unnoticed. That goes for the arithmetic itself, how your formulas are read, the numbers in the status line, and what a save puts in the file. It also goes for whether a search gets anywhere, and whether it confirms every root that it could. The tests check the following, within the limits above.

**Arithmetic**
- The ranges and slopes enclose the true ones, and a stretch that's found unbroken really is. Arithmetic is compared with exact big integers. Whole formulas are compared with a 160-bit reference that shares no arithmetic with the program, on random inputs in random views. This relies on the library's `sin`, `exp` and the rest being within two floats of the truth.
- Arithmetic on decimals that comes to a whole number counts as that number, and nothing else is taken for one. Random arithmetic is compared with plain fractions.

**Drawing**
- A curve is no thicker than it has to be, and the right values are picked to draw in a shaded column or beside a pole.
- A value that overflow has left with no bound is shaded, and not filled in. A curve that only overflows after leaving the screen isn't shaded.
- Neighboring columns share their edges, the right curves are handed to the painter, and its cells become the right characters.
- The numbers on the y axis are whole and hide nothing, and the whole screen is the same after zooming in and out.

**Pieces**
- Braces are read into the right conditions, in the right order. Within rounding of a bound, the true value is still allowed for, and where a bound with no value is reached, the formula has none. Random braces are compared with a plain model.
- Away from the bounds, columns, roots and crossings are the same as with just the piece that applies.

**The cursor**
- A search gets somewhere, and its stops are narrow, even for a polynomial that's multiplied out.
- The cursor doesn't stop twice at one root, and a flat root that it starts on is one stop at any zoom.
- A stop reaches far enough to show a change of sign. Without that, a true root would only be called possible.
- Formulas that are taken for shifted copies never meet, and those that are written as copies are taken for them.
- The status line has the right numbers, advice and reason for a doubt, and names the right curve.

**Reading, changing and saving**
- Formulas, parameters, keys and pastes are read as this page describes. A parameter reads as its value in brackets.
- A typed line makes the right change. Random changes are compared with a file that has the values written in.
- The whole picture is the same after a step up and back.
- A saved file opens with the same formulas, values and steps, and keeps its comments and untouched lines. A save loses nothing if it meets a changed file, a failing disk or a power cut.
- The screen catches up with the keys soon after the last one, and is the same however fast they came.

As it runs, the program checks that each range has its ends in order, and that two ranges for the same value overlap. It isn't proved never to panic.

## The code
`stet test --scripts` runs the tests, and `stet prove` checks the proofs. NOTES.md has the rules that must always hold, and the finer ones that this page leaves out.

| In src/ | |
|-|-|
| interval, image, functions, operators | Interval arithmetic, and where each operation may break |
| formula, parameter | Reading a formula, and a parameter's line |
| fraction, whole | Exact arithmetic on decimals, what counts as that, and the parts that come to whole numbers |
| braces, region | Reading pieces, and working out where each one applies |
| sheet, line, source | A file of those, changing it, and saving it |
| enclosure | The ranges of a whole formula over an interval |
| enclosure_claims | The terms in which claims say where a formula may break |
| overflow | Telling whether overflow is the reason for a doubt |
| expansion | Tighter slopes for the search, where a polynomial's terms nearly cancel |
| column, plot, graph | Subdividing a column, choosing what to draw, and painting it |
| shift | Recognizing a curve that's only been moved up or down |
| verdict, search, extent, trail | Confirming a root, finding the next one, finding all of its stop, and going from one to another |
| budget | How long and how finely one search may look |
| viewport, app | The view, and the rest of the state |
| view, status, decimal, main | The screen and its keys |
| keyboard | Mending a key that's right behind Esc, and the line ends in a paste |
| truth | The terms in which claims speak of a formula's true curve |
| real.tests, samples.tests | The reference that tests judge by, and random formulas and views |
| view.tests, screens/ | An Explorer that presses keys with no terminal, and the tests that use it, by subject |
