# Notes

## What must always hold
1. No spike is lost. Every value that a formula takes in a column is drawn, unless the column is shaded.
2. Wherever a formula is undefined, its column is shaded.
3. A curve is never joined across a division by zero.
4. A root or a crossing is called confirmed only where the sign changes over an unbroken stretch. Any other candidate is called possible.
5. The cursor never jumps past a root or a crossing.
6. Zooming in and back out restores exactly the same view, axis numbers included.
7. The same keys lead to the same screen, however fast they're pressed.
8. After any changes, each curve is drawn, shaded and searched exactly as if it had been in the file from the start, with each parameter's value written into it in brackets. Nothing of an earlier formula or value lingers.
9. Stepping a parameter up and back down restores exactly its value and the picture.
10. A saved file opens with the same formulas, values and steps, and a failed save loses nothing.
11. Only s writes to the file, and not if the file has changed since it was read or last saved.
12. Away from its bounds, a formula in pieces has the same values, roots and crossings as it would have with just the piece that applies there.
13. A line is drawn as it was written, or is refused.

## Other rules
**Drawing**
- A column is one Braille dot wide, which is half a cell, and a cell is shaded if either of its columns is. The traced formula is shaded at full height, and each other one in a band along the top and the bottom. If curves or the cursor hide all of a column's shading, it's shown in the row of numbers, and a number that it would cut into is left out.
- Shading also marks where a formula can't be shown to be defined, as where a divisor is too small for a float. A value that overflow leaves with no bound is shaded where its range reaches the screen, unless the curve is known to cover that much of the screen anyway, as exp(x) is in a column from 0 to 1000.
- In a shaded column, only values that are certain are drawn, apart from a step's stray dots. One that may divide by zero is left empty. The values on each side of the division are drawn one dot to that side, and those between two divisions in one column aren't drawn until a zoom separates them.
- A step, as in floor(x), is neither joined nor shaded. A bound between two pieces counts as one, and within rounding of a bound such as 0.1 or pi, the status line says that y may step there.
- The work for a column is limited, and more so for a long formula, counting only the pieces that apply there. A curve may then look too thick until it's zoomed in on.
- The margin widens to fit the longest number on the y axis, and the rest of the picture stays in place, unless it has to scroll to keep the cursor in view. A number with more than seven characters, that's also over a quarter of the screen's width, shows just its sign, … and its last digits.
- Colors go by place, so those after a deleted formula change.

**Formulas**
- A negative number has only whole powers, so x^(1/3) is undefined below 0, and cbrt(x) isn't. Anything to the power 0 is 1.
- Sums and products are read from the left, and a product with no sign binds like any other. So 1/2x is half of x, and 10a is a part of 10a x, but a - 0.3 is a part of x + a - 0.3 only if it's put in brackets. -x^2 is -(x^2), and 2e-1 is 0.2.
- π, ², ³, ×, ·, ÷, − and ** can be used too, and − even in an exponent, as in 2e−1.
- A label is only for show, and other formulas can't call it. Apart from y, it can't be just x, y and functions run together, so the equations x = 3 and xy = 1 are mistakes. Any other word is a label, even ax in ax = 3.
- {2} is the same as (2), and a condition that never holds, such as 3 < x < 1, isn't a mistake. 1 < x, 3 > x > 1 and (x) < 1 are.
- Bounds that are written alike are the same number, apart from spaces and extra brackets, so {x < pi: 1, x >= pi: 2} has no gap. A bound that may have no value, such as sqrt(pi - pi), shades all that reaches its condition, whichever side x is on, and even if it's one of two.
- A parameter's line can have .5, 5. and −, but no + or exponent, and zeros count among its six digits. The x in exp isn't a use of x, so a = exp(1) is a mistake. A mistake there isn't held against the formulas that use the parameter.
- A formula has at most 10,000 characters and 200 levels of brackets or braces, which keeps it within the stack. Spaces around it don't count, and a parameter counts as its letter.

**Roots and crossings**
- A jump goes to the nearest root, or the nearest crossing with any other curve that's drawn, starting with one that's under the cursor, or within a millionth of a dot of it. Where three curves meet, it stops once for each of the other two. The cursor rests on the roundest number in a stop, unless that would take it past a crossing with another curve.
- One key searches about 16,000 dots ahead, or less if that's hard. It then says how far it got, and the next goes on from there. A search also ends where floats couldn't tell the dots apart, and then says to zoom out.
- A stretch of zeros is one stop. So are candidates within a sixteenth of a dot of each other, apart from simple roots, which are each a stop. Where rounding hides the sign at a stop's end, it's widened by up to that much to find it. A wide stop is reported with both of its ends, and is searched again once zooming in has spread it more than a sixteenth of a dot ahead of the cursor.
- The first stop from the cursor reaches as far on each side as its doubt goes, even behind the cursor, which doesn't go back to its start. If the doubt never ends on one side, as for two curves that are the same, the stop is only what one search finds ahead.
- A touch is a possible root even where its value is exactly 0, as in x^2, and so is a hole where the top is also zero, as in sin(x)/x. A possible stop is "too large to work out" only if overflow is the one cause that's found in it, and not if it begins with rounding and runs on into overflow.
- Shifted copies have the same terms in the same order, apart from plain numbers whose totals differ by more than rounding. pi, e and arithmetic on decimals, such as 1/2, count as plain numbers, but pi/2 doesn't.

**Keys**
- The arrows leave the cursor where it is, until the edge of the screen pushes it along.
- A zoom or a step that's refused doesn't count, and so needs no undoing. With no parameters, p, P, u and d do nothing.
- Alt with a key counts as Esc and then that key. Esc with [ or O right behind it can't be told from the start of an arrow key, and is taken for one.
- The input line takes the status line's place, with any mistake under it until the text changes. Deleting the only formula is such a mistake. Esc, or an empty line after n, isn't a change, and so keeps the stop or the message.
- A typed line may have a comment, which is saved after any that the line had. A comment alone is otherwise like an empty line.
- Line ends between pasted lines show as one ?, which is a mistake until it's deleted. Any LF or CR at the very end of a paste is dropped, so a second paste goes on in the same line. Outside a marked paste, an LF, or Ctrl-J, is such a break unless Enter, Esc or an arrow comes next.

**The file**
- A line may end in any of Unicode's ways, such as LF, CR LF or a lone CR, and new lines end as the file's others do. A file with only parameters is refused, since it has no formulas.
- A save changes only the numbers in a parameter's line, and none that's back at the value that was written there. A deleted formula's comment stays, on a line of its own.
- A file has changed if its bytes differ or it's gone. A save replaces the whole file at once, so it has to be able to write to the folder too.
- The exit code is 1 if the file or the terminal can't be used, 2 for a wrong command line, and 130 after Ctrl-C.
