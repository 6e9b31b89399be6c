# Function Graph Explorer

A terminal graph viewer that works out a range of values for every column of dots, by interval arithmetic. A spike a millionth wide still shows, places where a formula is undefined are shaded ░, and a cursor jumps to roots and crossings.

    stet build -o tmp/graphs
    tmp/graphs lesson.txt

It needs a terminal whose font has Braille patterns.

## Formulas
The file has one formula in x on each line, and `#` starts a comment.

    y = x^3/8 - x
    f(x) = 2sin(pi x)/x    # a label is optional
    (x + 1)(x - 1)

There are `+ - * / ^`, `pi`, `e`, numbers such as `1.5e-3`, and the functions `sin cos tan asin acos atan exp ln log sqrt cbrt abs floor ceil sign`. Angles are in radians, and `log` is to base 10. A function needs its brackets. If the file has mistakes, the program lists them by line and column, and doesn't start.

## Keys
| Key | What it does |
|-|-|
| arrows | Roam |
| `+` `-` | Zoom in and out, around the cursor |
| `]` `[` | Stretch and squash the y axis |
| `,` `.` and `<` `>` | Move the cursor by one dot, or by eight |
| `r` `R` | Go to the next root on the right, or the left |
| `c` `C` | Go to the next crossing on the right, or the left |
| Enter | Bring the cursor's point to the middle |
| `0` | Go back to the first view |
| Tab, Shift-Tab | Trace another formula |
| Space | Keep this curve drawn ● while another is traced, or not ○ |
| `o` | Draw only this curve, or all of them again |
| `?` `q` | Help, and quit |

A root is **confirmed** where the sign changes over an unbroken stretch. Any other candidate is **possible**, and the status line says why: the curve may only touch zero, it may break there, or it's too close to tell.

## What's proved
These are about calls that return. Those about formulas take the ranges that the interval arithmetic gives as true.
- After any zoom, the opposite zoom is allowed and restores exactly the same position and scale. A zoom is refused only at the limit of what floats can show, and then the view stays as it was.
- A stretch is called confirmed exactly when the formula is found unbroken over all of it, and its values at the two ends are strictly on opposite sides of zero.
- If the range of what follows any `/` in a formula has 0, the whole formula is marked as possibly dividing by zero there.
- The pieces that a column is cut into leave none of it out. If one has that mark, the column is given no curve to draw. The column is marked for shading exactly when one may be undefined.

## What's only tested
- That the ranges enclose the true values, and that a stretch found unbroken is. Arithmetic is tested against exact big integers, and whole formulas against plain floats, on random inputs. This relies on the library's `sin`, `exp` and the rest being within two floats of the truth.
- That the poles of `tan` and of negative powers count as divisions by zero, and that the proved steps are put together so that the gap lands in the right column.
- That no spike is lost, and that the cursor passes no root or crossing.
- Reading formulas, the keys, the wording of the status line, and painting the screen, including that it's the same after zooming in and out.

## The code
| In src/ | |
|-|-|
| interval, image, functions, operators | Interval arithmetic, and where each operation may break |
| formula, sheet | Reading a formula, and a file of them |
| enclosure | The ranges of a whole formula over an interval |
| column, plot, graph | Subdividing a column, choosing what to draw, and painting it |
| verdict, search, trail | Confirming a root, finding the next one, and going from one to another |
| viewport, app | The view, and the rest of the state |
| view, status, decimal, main | The screen and its keys |
