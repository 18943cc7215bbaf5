# Notes

## Open questions
- What is a fast fall to a level of 55 °C or more, if the readings stop there? The rule on simmers needs the stove to fall faster or be refueled, and a logger that sticks looks the same. So the episode still ends where the fall began, with no note.

## Rules that must always hold
1. Warming that merely follows the outdoor reading never counts as cooking.
2. A stove's cooling tail never counts as cooking.
3. Two stoves burning together make one meal, and every episode is in exactly one meal.
4. A day with a dead logger is never counted as a day without use.
5. If every household cooks just as it did seven days before, `change` is 0 or unknown, whichever days dead loggers cause to be left out.
6. A household's day counts toward a share for all of the stoves that it had that day, or for none.
7. No minute of a stove's cooking is lost or counted twice.
8. A day on which a stove rose to more than 50 °C above the air is never called `unused` without a warning.
9. The temperatures that a logger read while it was off a stove never change that stove's results, and no reading counts for two stoves.
10. A day on which a household had a stove, but no logger was watching it, is never counted as a day without use.
11. A longer pause never splits a meal, and no meal joins two households.
12. The pause changes no episode, no day's status and no share.

## Other rules
Readings
- Rows may be in any order. Seconds are dropped, and of several readings in one minute the lowest is kept. Readings under five minutes apart are thinned, except where that would lose observed time.
- A stove is warned of once if any minute's readings are more than 20 °C apart. That's counted before spikes and stuck runs are dropped. The outdoor log has no such warning.
- A blank, NA, N/A or NaN is no reading. Nor is one outside 1 to 1,400 °C on a stove, or -20 to 70 °C outdoors, or a lone spike of 20 °C between two like readings under 50 °C. Any other cell that can't be read stops the run, as does a missing file.
- A logger is dead while it's silent for over 30 minutes or repeats one value for 6 hours, even across a silence. Outdoors, those are 3 hours and 24 hours. No stove is observed while the outdoor logger is dead.
- A logger that starts or comes back on a hot stove doesn't observe it until it cools or is refueled.
- Names of households and stoves ignore case. The outdoor log and each `log` in stoves.csv need a file of their own, under any name, even for stoves whose dates don't meet. Two files with the same readings are accepted.

Dates and placements
- A stove's readings count from the midnight that starts `first` to the one that ends `last`. In a row of placements.csv, they also have to be from ten minutes after `placed` up to `removed`. Each end is included, and a blank sets no limit.
- The readings that count are joined into one log before spikes and stuck runs are looked for. Warnings count no others.
- `placed` and `removed` are read as a log's times are: seconds are dropped, and a date alone is the midnight that starts it. A reading in the minute of `removed` counts.
- Rows overlap by `placed` and `removed` themselves, whatever the ten minutes and the stove's dates leave of them.
- A row that has only blanks or error codes, or is outside its stove's dates, is warned of as one in which no reading counts. Its log still has to be readable.

Episodes and meals
- A lighting or a refueling is a climb of at least 5 °C. A lighting also has to keep up 1 °C in five minutes and 1.5 °C in each step, beyond twice the outdoor rise.
- A slower lighting is 2 °C in ten minutes, beyond twice the outdoor rise, that goes on to over 50 °C above the air or the steep line. It has to get there by itself: with no stall of over 20 minutes, and before the stove more than doubles its pace, as when a fire is lit in the morning sun.
- No more than 50 °C is put down to sunshine, and none at an outdoor temperature where the stove has more heat than that for three quarters of the time.
- A steep line is a whole number from 3 to 10 times the outdoor swing, and takes the place of the air and the sunshine. So a lighting has to beat twice the line's rise. A log of under a day has a line only if it never strays 15 °C from it. A stove has none if the line falls 25 °C below it, with no fire being lit, more than once in two days.
- A line that puts a stove at rest over 50 °C above the air has to be followed by night too, from 19:00 to 06:00, if the log has any night. The stove may not be 15 °C under it, or over it for a quarter of the night by what 3 °C outdoors would add, with no fuel since 15:00. After midnight it has to settle within what 2 °C would add, and no more than what 1 °C would add above its lowest of the night.
- A fire that gives no heat for over 20 minutes is out, and fuel after that is a new lighting, unless it was only turned down. A shorter lull before a refueling counts as cooking. A stove that's under the margin, and warms by at most twice the outdoor rise, gives no heat. A fire that's turned down to a simmer is still cooking.
- If a stove falls from a fire, levels off 55 °C or more above the real air, and then falls faster or is refueled, the fire was only turned down. The fall, however fast, and the simmer are in its episode. Half a degree is allowed for rounding. The stove has to stay over 50 °C above the air on the way, and clear the margin.
- A level lasts 20 minutes or more. The stove is level if it falls more slowly than at a half-life of 330 for an hour, or ever since its fire. It's also level if its last half hour or hour has at most two thirds of the pace of the hour before, and its last 20 minutes are slower than a half-life of 200, or of 300 before a refueling.
- A fire's last minutes are its tail if they fall at least half as fast as the stove does just after them, even where the stove usually cools much faster.
- A fire also ends at its last knee, where the stove starts to fall faster, if the fall from there lasts 40 minutes, goes 3 °C under the margin and never stands still. Standing still is losing under a ninth of its height above the margin in an hour, allowing for twice the outdoor rise. That only moves an end that's over ten minutes too late.
- A fall of 40 minutes or more that ends in a lighting is a tail if its curve shows that it's heading for less than the margin above the air. Its first ten minutes aren't used to judge that.
- So is such a fall from a knee, before a lighting or where the readings stop, even if some of its steps are level. It has to slow down as a tail does, at a half-life of at most five hours, in the whole of it or in its last half or two thirds.
- If 90 minutes or more of such a curve lead up to a knee, it was a tail that was doused there, and not a fire.
- An episode ends at the last reading before a logger dies, and is noted as `readings stop`, unless the readings already show its tail.
- A stove that was never seen cooling shows no half-life, and is treated as having one of four hours.
- An episode joins its household's meal if it's lit less than `--pause` minutes after the latest end of any episode in that meal. So episodes that only touch are separate meals at 0, and one meal from 1. A meal may have any number of pauses, even ones in which a logger was dead.
- A meal's `minutes` are those in which any of its stoves was cooking, each counted once. So they leave out its pauses, and a household's add up to the same at any pause.
- In CSV, every cell of a row such as `three-stone + jiko` is quoted, at any pause.
- A meal seen on both kinds of stove is `both`, even if they never burned together. One seen on one kind is `unsure` if a stove of the other kind has an incomplete day at any time from `began` to `ended`, and isn't absent. It isn't counted as new only, old only or both.

Days and shares
- The trial runs from the first day on which any stove was observed to the last, whatever `first` and `last` say. So a household that joins late has unknown days before it, unless its stoves have a `first`.
- A stove is `absent` outside its dates, and that day isn't used, unused or unknown. A household's day with no stove isn't counted, left out or compared.
- A day is complete if it lacks at most 30 minutes. A stove's total minutes include cooking seen on partial days, and its days used and minutes per day don't.
- For the warning, a stove rose if a reading is more than half a degree over an earlier one of that day, since less may be only the logger's rounding in a tail. A reading at midnight ends one day and starts the next.
- Cooking past midnight is split between its days, and a meal belongs to the day on which it began.
- The share is of stove minutes, so two stoves burning together both count.
- Percents are rounded to whole numbers, halves up, and `change` subtracts the rounded ones.
