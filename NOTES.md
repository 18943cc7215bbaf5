# Notes
README.md explains the words that are used here, and lists the inputs on which the program is known to fall short of these rules.

## Rules that must always hold
1. Warming that merely follows the outdoor reading never counts as cooking.
2. A stove's cooling tail never counts as cooking.
3. Two stoves burning together make one meal, every episode is in exactly one meal, and no meal joins two households.
4. A day on which a household had a stove is never counted as a day without use if its logger was dead, or no logger was on it.
5. If every household cooks just as it did seven days before, `change` is 0 or unknown, whichever days dead loggers cause to be left out.
6. A household's day counts toward a share for all of the stoves that it had that day, or for none.
7. No minute of a stove's cooking is lost or counted twice.
8. A day on which a stove rose to more than 50 °C above the air is never called `unused` without a warning.
9. The temperatures that a logger read while it was off a stove never change that stove's results, and no reading counts for two stoves.
10. A longer pause never splits a meal, and the pause changes no episode, no day's status and no share.

## Other rules
Readings
- A log's rows may be in any order, and their seconds are dropped. Readings under five minutes apart are thinned, except where that would lose observed time.
- A blank, NA, N/A or NaN is no reading. Nor is one outside 1 to 1,400 °C on a stove, or -20 to 70 °C outdoors, or a lone spike of 20 °C between two like readings under 50 °C.
- A logger is stuck even if there's a silence among its equal readings. The outdoor logger is stuck after 24 hours of them.
- The readings that count for a stove are joined into one log. Readings that disagree are looked for first, and then spikes and stuck runs. Warnings count no other readings.
- A warning names a stove by its log, or by its household and name if it has rows in placements.csv.
- Names of households and stoves ignore case.
- The outdoor log and each `log` in stoves.csv need a file of their own, under any name, even for stoves whose dates don't meet.

Placements
- A date alone in `placed` or `removed` is the midnight that starts it. A reading counts at either end of its row's time or its stove's dates, so one in the minute of `removed` does.
- Rows overlap by `placed` and `removed` themselves, whatever the ten minutes and the stove's dates leave of them.
- A row that has only blanks or error codes, or is outside its stove's dates, is warned of as one in which no reading counts. Its log still has to be readable.

Lightings
- A lighting or a refueling is a climb of at least 5 °C. A quick lighting also has to keep up 1 °C in five minutes and 1.5 °C in each step, beyond twice the outdoor rise.
- No more than 50 °C is put down to sunshine, and none at an outdoor temperature where the stove has more heat than that for three quarters of the time.
- A steep line is a whole number from 3 to 10 times the outdoor swing, and takes the place of the air and the sunshine. So a lighting has to beat twice the line's rise. A log of under a day has a line only if it never strays 15 °C from it. A stove has none if the line falls 25 °C below it, with no fire being lit, more than once in two days.
- A line that puts a stove at rest over 50 °C above the air has to be followed from 19:00 to 06:00, if the log has any of those hours. The stove may not be 15 °C under it, or over it for a quarter of the night by what 3 °C outdoors would add, with no fuel since 15:00. After midnight it has to settle within what 2 °C would add, and no more than what 1 °C would add above its lowest of the night.

The end of a fire
- A fire that gives no heat for over 20 minutes is out, and fuel after that is a new lighting, unless it was only turned down to a simmer. A shorter lull before a refueling counts as cooking. A stove that's under the margin, and warms by at most twice the outdoor rise, gives no heat.
- A stove that was never seen cooling shows no half-life, and is treated as having one of four hours.
- A fire's last minutes are its tail if they fall at least half as fast as the stove does just after them, even where the stove usually cools much faster.
- A fire also ends at its last knee, where the stove starts to fall faster, if the fall from there lasts 40 minutes, goes 3 °C under the margin and never stands still. Standing still is losing under a ninth of its height above the margin in an hour, allowing for twice the outdoor rise. That only moves an end that's over ten minutes too late.
- A fall of 40 minutes or more that ends in a lighting is a tail if its curve, without its first ten minutes, shows that it's heading for less than the margin above the air. So is such a fall from a knee, before a lighting or where the readings stop, even if some of its steps are level. That one has to slow down as a tail does, in the whole of it or in its last half or two thirds.
- If 90 minutes or more of such a curve lead up to a knee, it was a tail that was doused there, and not a fire.
- A simmer's 55 °C is above the real air, with half a degree allowed for rounding. The stove has to stay over 50 °C above the air on the way to it, and clear the margin.
- A stove has leveled off if it falls more slowly than at a half-life of 330 for an hour, or ever since its fire. It also has if its last half hour or hour has at most two thirds of the pace of the hour before, and its last 20 minutes are slower than a half-life of 200, or of 300 before a refueling.
- An episode ends at the last reading before a logger dies, and is noted as `readings stop`, unless the readings already show its tail.

Meals, days and shares
- A meal may have any number of pauses, even ones in which a logger was dead.
- A meal seen on one kind of stove is `unsure` if a stove of the other kind has a `partial` or `no data` day at any time from `began` to `ended`. It isn't counted as new only, old only or both.
- The trial runs from the first day on which any stove was observed to the last, whatever `first` and `last` say. So a household that joins late has unknown days before it, unless its stoves have a `first`.
- A stove's total minutes include cooking seen on partial days, and its days used and minutes per day don't.
- Cooking past midnight is split between its days. For the warning of hot days, a reading at midnight ends one day and starts the next.
- The share is of stove minutes, so two stoves burning together both count.
- Percents are rounded to whole numbers, halves up, and `change` subtracts the rounded ones.
- In CSV, every cell of a row such as `three-stone + jiko` is quoted.
