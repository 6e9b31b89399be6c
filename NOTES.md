# Notes

## Open questions about the spec
- The spec doesn't say how a file of formulas is written. It's one formula in x on each line, as a teacher would write it on the board.
- "A crossing with another curve" doesn't say which curve. It's the nearest crossing with any other curve that's drawn.
- A curve that touches zero without changing sign, as x^2 does, has only a *possible* root, even where its value is exactly 0. That follows the spec's words, though a teacher may expect "confirmed".

## What must always hold
1. No spike is lost. Every value that a formula takes in a column is drawn, unless the column is shaded.
2. Wherever a formula is undefined, its column is shaded.
3. A curve is never joined across a division by zero.
4. A root or a crossing is called confirmed only where the sign changes over an unbroken stretch. Any other candidate is called possible.
5. The cursor never jumps past a root or a crossing.
6. Zooming in and back out restores exactly the same view.
