# stove-meals
Finds cooking in the temperature logs of a cookstove trial. It compares each stove with the outdoor air, learns how that stove cools and how much the sun warms it, and finds lightings, refuelings and the end of cooking. A household's overlapping episodes are joined into meals, and with `--pause`, so are those with a short pause between them. The report gives the cooking minutes on each stove, the meals that used an old stove beside the new one, and the new stove's share by week.

## Running it
    stet build                                   # writes tmp/main
    python3 example/make_trial.py tmp/trial      # a made-up trial to try it on
    tmp/main tmp/trial                           # the report
    tmp/main tmp/trial --table meals --csv       # one table, for a spreadsheet
    tmp/main tmp/trial --pause 30                # join meals across pauses under 30 minutes

The report on that trial ends with:

    week of     days  left out  new only  old only  both  new min  old min  new %  compared  change
    2026-03-02    21         0        16        31     8     1455     2585     36         0       -
    2026-03-09    18         3        18        20     9     1665     1905     47        18     +10
    2026-03-16    18         3        27        14     6     2025     1165     63        15     +18
    2026-03-23    21         0        35         9     9     2925     1170     71        18     +12

`days` counts each household's days on which every stove that it had was watched, and the rest are `left out`. A day on which it had no stove is neither. `new only`, `old only` and `both` count meals. A `-` is unknown, and is an empty cell in CSV.

`new %` describes only the counted days, since nobody can know what a left-out day held. So it can move when days are left out, even if nobody cooks differently.

To see whether the cooking changed, read `change`. A household's day is `compared` if it's counted, and so was that household's day seven days earlier. `change` is the new stove's percent of the minutes on the compared days, less its percent on the days seven days before those, with the row's households pooled. It needn't equal the difference between two rows' `new %`. It's unknown if no day is compared, or if either side has no cooking.

| `--table` | Has a row for each |
|-|-|
| `stoves` | stove, with its cooking minutes, lightings, refuelings, days and cooling half-life |
| `households` | household, with its meals and the new stove's share |
| `weeks`, `household-weeks` | week from Monday, for the whole trial or for each household |
| `meals` | meal, with when it was, its minutes of cooking and which stoves cooked it |
| `episodes` | lighting, with its refuelings, its end and its peak in °C |
| `days` | stove and day: `used`, `unused`, `partial`, `no data` or `absent` |

`--pause MINUTES` lets a meal have short pauses. It's a whole number from 0 to 120, and 0 by default. An episode joins its household's meal, on any stove, if it's lit less than that many minutes after the latest end of any episode in the meal. So `--pause 1` joins episodes that touch, and ugali from 18:00 to 19:00 with tea from 19:10 to 19:40 is one supper from `--pause 11`:

    household  began             ended             minutes  cooked on  stoves
    H1         2026-03-02 18:00  2026-03-02 19:40       90  both       three-stone + jiko

`minutes` is the time in which any of the meal's stoves was cooking, so it leaves the pauses out, and a household's cooking time is the same at any pause. A meal is `both` if it has a new and an old stove, even if they never burned together. It's counted on the day that it began, and only if that day is counted. The pause changes no episode, day's status or share.

A fire has to take its logger 25 °C above what the air and the sun explain. Lower that with `--margin 15` if the loggers sit far from the fire. Raise it if sudden direct sun, which the outdoor logger doesn't see, can heat one by that much. A stove that swings three or more times as far as the outdoor reading has a *steep line*, which is learned from its log, and its fires are measured from that. More than 50 °C above the air is only put down to such a line if the stove follows it by night as well as by day.

If a stove falls from a fire, levels off 55 °C or more above the air, and then falls faster or is refueled, the fire was only turned down. The fall, however fast, and the simmer are in its episode. A fire that went out and was relit without a climb reads the same, and is counted the same.

A climb as slow as 2 °C in ten minutes, beyond twice the outdoor rise, is a lighting at any logging interval if it goes on to more than 50 °C above the air, or above the steep line, and clears the margin.

Warnings go to standard error, and change no table or exit code. They name faulty loggers, rows of placements.csv in which no reading counts, and each stove that rose to more than 50 °C above the real outdoor air on days that are called `unused`. Look at those days in its log, since a fire may have been missed. Last night's tail gives no warning.

    stove-meals: tin.csv: rose to more than 50 °C above the outdoor air on 2 unused days, first on 2026-03-02

They also name each stove whose highest and lowest readings in one minute are more than 20 °C apart, as when another logger's download is pasted under its own. The lowest is kept, which can erase the cooking, so mend that log.

    stove-meals: H1.csv: readings disagree by more than 20 °C in 108 minutes, first at 2026-03-02 06:15

It exits with 1 for a trial that can't be read, 2 for a wrong option and 3 if output was lost.

## A trial's folder
`stoves.csv` lists the stoves. The kind is `new` or `old`, and the log is a file inside the folder.

    household,stove,kind,log
    Akinyi,jiko,new,logs/akinyi-jiko.csv
    Akinyi,three-stone,old,logs/akinyi-three-stone.csv

Every listed household is in the share, even one with no new stove, so keep a control group out of this list.

Each log, and `outdoor.csv`, looks like this. Times are Kenyan unless they have an offset. Use an empty file for a logger that was lost.

    time,celsius
    2026-03-02 06:30,18.5

Stoves need a reading at least every 30 minutes, and the outdoor log every three hours. Every 5 or 10 minutes is best: on the made-up trial, cooking minutes come out about 2% high at 5, and over 10% high at 30.

A stove's logger that holds one value for six hours is taken to be dead. One that rounds to whole degrees can do that on a still night, and so lose days.

### A baseline
`stoves.csv` may have a column `first`, `last` or both: the first and last date on which the household had that stove. A blank sets no limit. Here Akinyi cooks on the old stove alone until her jiko comes on 16 March.

    household,stove,kind,log,first,last
    Akinyi,three-stone,old,logs/akinyi-three-stone.csv,,
    Akinyi,jiko,new,,2026-03-16,

Only readings from the midnight that starts `first` to the one that ends `last` count. On other days the stove is `absent`, which isn't used, unused or unknown, and makes no meal `unsure`. So the baseline weeks are counted, with a `new %` of 0, and `change` shows the rise from them.

### A swap
If a logger also ran in the office, or was swapped or moved, leave its stove's `log` blank, as the jiko's is above. Say when each logger was on it in `placements.csv`. Times are written as in logs, a blank sets no limit, and rows may be in any order.

    household,stove,log,placed,removed
    Akinyi,jiko,logs/a.csv,2026-03-16 11:50,2026-03-30 09:30
    Akinyi,jiko,logs/b.csv,2026-03-30 09:35,

Readings count from ten minutes after `placed` up to `removed`, within the stove's dates. Those from all of a stove's rows are one log. So a swap loses no time if it leaves at most 30 minutes between readings that count, and a fire that burns through it is one episode. A longer gap is a dead logger. Above, 16 March is `partial`, since nothing watched the jiko that morning. Loggers that read only every 30 minutes leave almost no room for a swap.

A log may have several rows, on one stove or on several. Warnings about a stove with rows name the household and the stove, and a row in which no reading counts is warned of too:

    stove-meals: placements.csv, line 3: no reading of logs/b.csv counts, so check its times

These are refused, with the file and the line:
- A date or time that can't be read, `last` before `first`, or `removed` that isn't after `placed`.
- A row for a stove that isn't listed, or a stove with both a `log` and rows, or with neither.
- Two rows that overlap in time and have the same stove, or the same file under any name. Rows may touch.
- A row whose file is the outdoor log, or a `log` in stoves.csv.

A missing log stops the run, and so does a cell that can't be read, even one from the office.

## What's proved
The proofs start from the cleaned readings, so they say nothing of one that was dropped as faulty. Readings under five minutes apart are thinned first, except for the warning of hot days. That a sharp climb is found, that time is observed, and the rules on placements, meals and shares are each proved of one stage, and passing its results on is only tested. The proofs don't rule out a crash.

**That a tail is never cooking is only partly proved.** The proofs go by the stove's learned half-life, and take that as given, along with what such a stove loses between readings. A tail that's far slower is told from a simmer by its shape, which is only tested, and has the limits in "Where it can still be wrong".

Episodes:
- A stove whose readings are exactly a constant plus 1, 2 or any whole number up to 10 times the outdoor temperature, as interpolated from its log, has no episodes at any margin. It has to have been seen steady or rising at two outdoor temperatures that are 1 °C or more apart.
- Every episode starts with the stove warming by more than twice what the outdoor air did, and takes it the margin above the air.
- An episode never ends in a tail of the stove's usual speed. Between its last two readings, the stove lost less than half of what its half-life would take.
- No episode holds more than 20 minutes in a row of weather or tail, or ends on either. Weather is staying under the margin and warming by at most twice the outdoor rise. A tail here is falling as fast as the half-life would have it in air that's the margin warmer. There are two exceptions. One is a slow opening climb to over 50 °C above the air, which still never goes over 20 minutes without warming that isn't weather. The other is a fall to a simmer. That stays over 50 °C above the air and clears the margin, with no gap and no rise of 5 °C between readings, until a reading of 54½ °C or more above the air at which the stove isn't in a tail of its usual speed. That it has really leveled off there is only tested.
- A stove's episodes never overlap, and never span a gap in the readings.
- A sharp climb is in an episode, unless the very next climb has over twice its heat. Sharp means 6 °C between two readings, beyond twice the outdoor rise, to 1 °C beyond the margin and the sunshine. For a stove with a steep line, read that line for the outdoor temperature. This takes the learned sunshine and line as given, and uses the program's own measure of heat. Finding any other fire, and how long an episode lasts, are only tested.

Days:
- A day's cooking is exactly the number of its minutes that are in an episode, and is never more than its observed minutes.
- A day is `used` or `unused` only if, for 23½ hours of it, the stove had readings at most 30 minutes apart and the outdoor log at most three hours apart.
- Every minute between two stove readings at most 30 minutes apart is looked at, if the outdoor logger is alive for half an hour either way. At the start of a log and after a gap, those minutes are observed from the first reading at which the stove is under the margin, or the program sees fresh fuel.
- A day is `unused` exactly when it's within the stove's dates, has at least 23½ observed hours, and no episode touches it.
- A stove is `absent` on exactly the days outside its dates. Given only readings within them, it has no observed or cooking minutes on those days.
- The days to warn of are exactly the `unused` ones on which the stove rose to more than 50 °C above the interpolated outdoor air. A rise is over half a degree, from any earlier reading of that day or the last before it. Putting the readings in order first, and printing the warning, are only tested.
- The trial's days follow one another, and include every day on which any stove was observed.

Placements:
- The lines of a log that are kept for a stove are exactly those within its dates and, for a row of placements.csv, from ten minutes after `placed` up to `removed`. So what a logger read while it was off the stove isn't kept, and cleaning adds no reading.
- The check for overlaps refuses exactly the rows that overlap on one stove or one file. In the rows that pass, no minute of a file counts twice. Telling that two names are one file is only tested.

Meals:
- Every episode of a household is in exactly one meal, and two that overlap are in the same one.
- Meals are at least the pause apart. Each episode of a meal but its first is lit less than the pause after an earlier one ends.
- A meal begins and ends with its episodes, and its `minutes` are exactly those that are in one of them, each counted once.
- A longer pause never splits a meal. The pause changes none of a household's episodes or days, nor its `days`, `left out`, `new min` or `old min`.

Shares:
- A household's day is counted exactly if it had a stove, and each stove that it had has 23½ observed hours. Its `days` is the number of those, and `left out` is its other days with a stove.
- `new min` and `old min` are all the cooking on the counted days, for one household or for all together. `new %` is the nearest percent. Adding up `days` and `left out` across households is only tested, as are all the counts of meals.
- `compared` is the number of households' days that are counted, and were counted seven days before too. `change` is the new stoves' percent of the minutes on those days, less their percent seven days before.
- If each stove's minutes on the compared days are what they were seven days before, `change` is 0 or unknown, whichever other days are left out. That's about the minutes that were found: like meals can be timed a little differently, and a counted day may lack half an hour.

## What's only tested
These are tested on simulated stoves, and never on real logs:
- Reading the files, dropping blanks, error codes, spikes and a stuck logger's readings, and warning of readings that disagree. Interpolating the outdoor temperature, which is only proved to lie between the readings on either side.
- Reading dates and placements, the other refusals, and giving each row's readings to its stove. A made-up trial whose loggers go round the stoves, and read nonsense in between, gives the same tables as logs that were cut and pasted by hand.
- Learning the half-life and the sunshine, and working out what a stove loses with no fire.
- That sunshine isn't cooking when a stove follows the air less than exactly, or is also used. With hourly outdoor readings and cloud that changes by the hour, that's tested for idle stoves at up to 10 times the outdoor swing, and for used ones in up to 40 °C of sun. With cloud that changes between readings, it's tested up to 6 times on an idle stove, 4 times on a light one in use, and 21 °C of sun.
- That real fires are found, and how closely they and their refuelings are timed. On a made-up trial of 48 stoves and 12 weeks, every fire on a complete day is found to within 10 minutes, and no false one. A refueling only shows if the temperature dips before it, which it often doesn't on a heavy stove.
- That an episode ends when its fire does, on a stove that's sometimes doused or whose logger feels the flames, and after a simmer at 55 °C or more above the air.
- That a fire which burns through the warm hours isn't learned as weather, from 60 °C above the air, or 75 °C on the heaviest stoves, and from 70 °C in up to 20 °C of sun. That's tested for four working days: 06:00 to 21:00, 07:00 to 18:00, 08:00 to 20:00 and 10:00 to 15:00.
- That a slow climb to 60 °C or more above the air is one fire, timed to within a reading, with readings 1 to 15 minutes apart.
- That a tail is cut out when the stove is relit, after 70 minutes or more with a half-life of up to 50, and after 40 on a clean log. A simmer in its place, at 55 °C or more above the air, stays in.
- That a slow tail isn't cooking on a stove that's usually doused. If the stove is seen to cool, that's tested up to a half-life of 180, at any hour, in up to 20 °C of sun, and with readings to half or whole degrees and 0.15 °C of noise. If the readings stop, or it's lit again or doused, that's after three hours, in the shade and up to a half-life of 120.
- That a simmer of three hours or more, at 55 °C or more above the air, is cooking however fast the stove falls to it, and that a hot tail which never levels off isn't. That a fire which is still settling to a simmer keeps `readings stop`.
- That a stove with working loggers gets complete days, and that no two loggers share a file.
- Passing each stove's results to its household and to the tables, dividing days into weeks, passing `--pause` on, keeping households' meals apart, labeling and counting meals, and the printed tables. These are compared with plain models.

## Where it can still be wrong
Of these, only a day that's called `unused` after a rise to more than 50 °C above the air gives a warning.

Sunshine can pass for cooking:
- The rule on following the outdoor reading doesn't cover sun that the outdoor log doesn't show. A break in the cloud that falls between two outdoor readings is cooking if it takes a stove the margin above what they explain. A smaller one can be too if the stove is still hot from a fire, and one beside a fire can be counted with it. Log the outdoor air more often, or raise `--margin`.
- A heavy stove that cooks three meals a day is never at rest in daylight. If it also swings several times as far as the air, its line may be missed. From a half-life of about an hour, that gave up to 2 false episodes for each 100 fires, and up to 6 that were timed over half an hour wrong.
- A stove has one line for the whole trial, of at most 10 times the outdoor swing. One that swings further, or is moved between shade and strong sun, can get false episodes.
- So can a stove that the weather takes more than 50 °C above the air, if it has no line. It may have none if it sits at the air's temperature by night, lags the air by 20 minutes or more, or burns through the small hours of most nights.

So can other things:
- A fall can be too short, slow or noisy to tell a tail from a simmer. It's then judged by the stove's usual half-life, so a tail that's far slower is counted. That happens if the readings stop, or the stove is lit again or doused, too soon. The episode then has `readings stop`, or the two fires are one. Telling them apart takes a fall of at least 40 minutes and four readings, with more curve in it than rounding or noise could give. From 100 °C above the air, with readings to half a degree, that's about 40 minutes at a half-life of 50, an hour at 90 and 90 minutes at 120. At 180 or 240 it's up to three hours, and a tail that's doused needs at least 90 minutes. Whole degrees, a cooler stove or the morning sun can take an hour or two more, and a half-life of over five hours never shows. With 0.5 °C of noise or more, even a slow tail that's left to cool can be counted for hours.
- A tail that slows to a half-life of about four hours while it's still 55 °C above the air can pass for a level, if the stove is then doused or lit again. So can a faster one with 0.5 °C of noise or more.
- A logger at the top of its range counts the tail as cooking until it reads lower. With one that tops out at 85 °C, a fire of 40 minutes got 75.
- All of a stove's loggers share one half-life, sunshine and line, so put each in the same spot. One that reads much hotter than the last, or takes over ten minutes to warm up, can look like a lighting or a refueling at the swap.
- One faulty reading in a warm tail is a short episode, and so are two hot ones in a row on a cold stove. A logger that sticks on a hot value for under six hours is cooking for that long. These aren't taken for faults, since a short flare or a logger at the top of its range looks the same.

Cooking can be missed, and its day may then be called `unused`:
- The times in placements.csv are taken on trust. A logger that fell off unnoticed still counts as watching. One that sticks within six hours of being removed, or of the stove's last midnight, isn't found out, since what it read afterward is never used.
- A long fire that's under about 50 °C above the air, at the same hours every day, is mostly learned as sunshine. Put the logger nearer the fire.
- A hotter one can be missed on a heavy stove, with a half-life of an hour or more. If it warms with the morning and its tail falls with the evening air, it does follow the outdoor reading by night and day, and gets a steep line. That was seen at up to about 100 °C above the air, mostly for fires that end between 14:00 and 17:00.
- A fire that never warms its logger by 2 °C in ten minutes isn't seen being lit, however hot it gets. One that stays within 50 °C of the air needs 1.5 °C between readings too, since sunshine looks like anything slower. A slow climb that stalls for over 20 minutes, or more than doubles its pace, before it gets that hot is dated from where it picks up.
- A simmer that the stove falls to as fast as in a tail is lost unless it levels off, at 55 °C or more above the air, for at least 20 minutes. Leveling off is slowing to a loss of about a fifth of that height an hour, or an eighth before a refueling, which can take a heavy stove three or four hours after a hard boil. If the readings stop in such a level, the episode ends where the fall began, with no note, since a logger that sticks looks the same. A steep line can hide a level that's only just hot enough.
- A simmer within about 20 °C of the margin can be cut short, or taken whole for a slow tail. A fire that's left to die down is a tail, so it ends soon after it starts to fade. A simmer that fades by a quarter or more in two or three hours can be taken for one.
- A fire that's lit in the day's last half hour, just as the outdoor log ends, leaves its day `unused` with no warning.

A counted day may lack half an hour, even in mid-fire, and is still compared. The cooking that was missed can then show in `change`.
