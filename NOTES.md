# Notes

## Open questions about the spec
None.

## What must always hold
1. No spike is lost. Every value that a formula takes in a column is drawn, unless the column is shaded.
2. Wherever a formula is undefined, its column is shaded.
3. A curve is never joined across a division by zero.
4. A root or a crossing is called confirmed only where the sign changes over an unbroken stretch. Any other candidate is called possible.
5. The cursor never jumps past a root or a crossing.
6. Zooming in and back out restores exactly the same view, axis numbers included.
7. The same keys lead to the same screen, however fast they're pressed.
8. After any changes, each curve is drawn, shaded and searched exactly as if it had been in the file from the start, with each parameter's value written into it in brackets. Nothing of an earlier formula or value lingers.
9. Stepping a parameter up and back down restores exactly its value and the picture.
10. A saved file opens with the same formulas, values and steps, and a failed save loses nothing.
11. Only s writes to the file, and not if the file has changed since it was read or last saved.
12. Away from its bounds, a formula in pieces has the same values, roots and crossings as it would have with just the piece that applies there.
13. A line is drawn as it was written, or is refused.

## Other rules
- A column is one Braille dot wide, which is half a cell. A cell is shaded if either of its columns is, unless a curve or the cursor is drawn over it. If they hide all of a column's shading, it's shown under the column, in the row of numbers, and a number that it would cut into is left out.
- Shading also marks where a formula can't be shown to be defined, as where a divisor is too small for a float. The traced formula is shaded at full height, and each other one in a band along the top and the bottom.
- A column is also shaded where overflow leaves a value with no bound, and its range reaches the screen. It isn't if the curve is known to cover that much of the screen anyway, as exp(x) is in a column from 0 to 1000.
- A column that may divide by zero is shaded and left empty, since both branches of a pole would make one line.
- In a shaded column, only values that are certain are drawn, apart from a step's stray dots. Those on each side of a division by zero are drawn one dot to that side, and those between two divisions in one column aren't drawn until a zoom separates them.
- The margin widens to fit the longest number on the y axis, and the picture then starts further right. The rest of it stays in place, unless it has to scroll to keep the cursor in view.
- Only a number with more than seven characters, that's also over a quarter of the screen's width, is shortened. It shows its sign, then …, then its last digits.
- A step, as in floor(x), is neither joined nor shaded.
- A bound between two pieces counts as a step, even where they meet. So a root or a crossing right on it is only possible.
- Within rounding of a bound that isn't a float, such as 0.1 or pi, either piece may apply, and the status line says that y may step there.
- Bounds that are written alike are the same number, so {x < pi: 1, x >= pi: 2} has no gap. Spaces and extra brackets don't matter, and a parameter counts as its value.
- A piece is worked out up to and including its bounds. So if it has no value on one, that column is shaded even where the bound belongs to another piece.
- A bound that may have no value, such as sqrt(pi - pi), shades all that reaches its condition. A condition with two bounds needs both to have values, whichever side x is on.
- {2} is the same as (2), and a condition that never holds, such as 3 < x < 1, isn't a mistake. 1 < x, 3 > x > 1 and (x) < 1 are.
- The work for a column is limited, and more so for a long formula. Only the pieces that apply there count. A curve may then look too thick until it's zoomed in on.
- A negative number has only whole powers, so x^(1/3) is undefined below 0, and cbrt(x) isn't. Anything to the power 0 is 1.
- Sums and products are read from the left, which settles what's a part of a formula. So 10a is a part of 10a x, but a - 0.3 is a part of x + a - 0.3 only if it's put in brackets.
- A product with no sign binds like any other, so 1/2x is half of x. -x^2 is -(x^2), and 2e-1 is 0.2.
- π, ², ³, ×, ·, ÷, − and ** can be used too, and − even in an exponent, as in 2e−1. A label is only for show, and other formulas can't call it.
- Equations aren't graphed. Apart from y, a label can't be just x, y and functions run together, so x = 3 and xy = 1 are mistakes. Any other word is a label, even ax in ax = 3.
- The x in exp isn't a use of x, so a = exp(1) is a mistake. A parameter's line can have .5, 5. and −, but no + or exponent. Zeros count among its six digits.
- A formula isn't faulted for using a parameter whose own line has a mistake. A file with only parameters has no formulas.
- A line may end in any of Unicode's ways, such as LF, CR LF or a lone CR.
- A formula has at most 10,000 characters and 200 levels of nesting, in brackets or braces, which keeps it within the stack. Spaces around it don't count, and a parameter counts as its letter.
- c goes to the nearest crossing with any other curve that's drawn.
- A curve that touches zero without changing sign, as x^2 does, has only a possible root, even where its value is exactly 0.
- A root or a crossing right under the cursor is the first one found. Where three curves meet, the cursor stops once for each of the other two.
- One key searches about 16,000 dots ahead, or less if that's hard. It then says how far it got, and the next goes on from there. A search also ends where floats couldn't tell the dots apart, and then says to zoom out.
- A stretch of zeros is one stop. So are candidates within a sixteenth of a dot of each other, apart from simple roots, which are each a stop. A wide stop is reported with both of its ends.
- Where rounding hides the sign at the end of a stop, the stop is widened by up to a sixteenth of a dot to find it.
- The first stop from the cursor reaches as far on each side as its doubt goes, however many dots that is, and even behind the cursor, which doesn't go back to its start. If the doubt never ends on one side, as for two curves that are the same, the stop is only what one search finds ahead.
- If zooming in has spread a stop more than a sixteenth of a dot ahead of the cursor, the next jump searches it again, and so may stop there once more.
- The cursor rests on the roundest number in a stop, unless that would take it past a crossing with another curve. Anything within a millionth of a dot is under the cursor, and hasn't been passed.
- A stop is "too large to work out" if overflow is the only cause that's found in it. One that begins with rounding and runs on into overflow keeps its first reason, and a change of sign is still confirmed.
- Two formulas have no crossing if they have the same terms in the same order, apart from plain numbers that are added or subtracted and total differently. pi, e and arithmetic on decimals, such as 1/2, count as plain numbers, but pi/2 doesn't. Totals that differ by less than rounding count as the same. With braces, that goes for each stretch between bounds, by the pieces that apply there.
- A hole where the top is also zero, as in sin(x)/x, is a possible root.
- The arrows leave the cursor where it is, until the edge of the screen pushes it along.
- Zooming stops where floats couldn't tell the dots apart. A key that's refused there does nothing, and doesn't count, so it needs no undoing.
- Keys that pile up behind a slow move all count, in order, and only the screen after the last of them is drawn.
- Alt with a key counts as Esc and then that key. Esc with [ or O right behind it can't be told from the start of an arrow key, and is taken for one.
- With no parameters, p, P, u and d do nothing. A step that's refused changes nothing, and so needs no undoing.
- After a change, the picture keeps its middle and its scale, the cursor keeps its x, and earlier stops and messages are forgotten. Esc, or an empty line after n, leaves those too.
- The input line takes the status line's place, with any mistake under it until the text changes. It also stays open when the only formula can't be deleted.
- A typed line may have a comment, which is saved after any that the line had. A comment alone is otherwise like an empty line. A line break in it is a mistake.
- Line ends between pasted lines show as one ?, which can be deleted. Any LF or CR at the very end of a paste is dropped, so a second paste goes on in the same line.
- Where a terminal doesn't mark its pastes, a pasted CR can't be told from Enter, and is taken for it. An LF, or Ctrl-J, is a line break unless Enter, Esc or an arrow comes next.
- Colors go by place, so those after a deleted formula change.
- A save changes only the numbers in a parameter's line, and none that's back at the value that was written there. A deleted formula's comment stays, on a line of its own. New lines end as the file's others do.
- A file has changed if its bytes differ or it's gone. A save replaces the whole file at once, so it has to be able to write to the folder too.
- The exit code is 1 if the file or the terminal can't be used, 2 for a wrong command line, and 130 after Ctrl-C.
