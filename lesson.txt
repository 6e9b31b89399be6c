# One formula on each line. Tab traces the next one.
y = x^3/8 - x                          # three roots
y = sin(x)/x                           # a hole at 0
y = 1/(x - 4)                          # a pole, where the sign changes without a root
y = sqrt(9 - x^2)                      # undefined outside -3 to 3
y = 7 exp(-1e12 (x + 6.543)^2) - 3     # a spike a few millionths wide
y = a sin(b x)                         # p chooses a parameter, and u and d change it
y = {x < 1: x^2, x <= 3: 2 - x, -2}    # in pieces, with a jump at 3

a = 2 step 0.5                         # the wave's height
b = 1                                  # how fast it goes, in steps of 0.1
