# stove-meals
This command is for a team that runs a cookstove trial. The team puts a temperature logger on each household's new and old stoves, and one more outdoors. The command reads their logs, tells fires from sunshine, and reports how long each stove was cooked on, which meals used an old stove beside the new one, and how the new stove's share changes by week.

## Try it
From the top of the project, build the command, make up a trial and ask for its weeks:

    stet build
    python3 example/make_trial.py tmp/trial
    tmp/main tmp/trial --table weeks

That prints:

    week of     days  left out  new only  old only  both  new min  old min  new %  compared  change
    2026-03-02    21         0        16        31     8     1455     2585     36         0       -
    2026-03-09    18         3        18        20     9     1665     1905     47        18     +10
    2026-03-16    18         3        27        14     6     2025     1165     63        15     +18
    2026-03-23    21         0        35         9     9     2925     1170     71        18     +12

- `days` counts each household's days on which all of its stoves were watched. Its other days are `left out`, unless it had no stove on them.
- `new only`, `old only` and `both` count the meals that began on the counted days. A meal is `both` if it used a new stove and an old one, even if they never burned together.
- `new min` and `old min` are the minutes of cooking on those days, and `new %` is the new stoves' share. It can move just because different days were left out.
- `change` shows whether the cooking really changed. A household's day is `compared` if it's counted, and so was its day a week earlier. `change` is the share on those days less the share a week earlier, so it needn't be the difference between two rows. It's unknown if either side has no cooking.
- A `-` means unknown, and is an empty cell in CSV.

## Words used here
- An **episode** is one fire on one stove, from its lighting to the end of cooking. A **meal** is a household's episodes that overlap.
- A **tail** is a stove's cooling after its fire is out. It isn't cooking. A stove that's **doused** with water has a very short one.
- A stove's **half-life** is the minutes that it takes to cool halfway to the outdoor air. It's learned from the stove's log. A **heavy** stove has a long one.
- A **simmer** is a fire that was turned down. It's cooking, even though the stove's temperature falls. However fast that fall is, it's a simmer if the stove levels off at least 55 °C above the air, and then falls faster or is refueled.
- The **margin** is how far a fire has to heat its logger above what the air and the sun explain. It's 25 °C by default.
- A stove that swings three or more times as far as the outdoor reading, as thin metal in the sun does, has a **steep line**. That line is learned from its log, and its fires are measured from it.
- A logger is **dead** while it's silent for over 30 minutes, or stuck on one value for six hours. The outdoor logger may be silent for three hours. A stove is **watched** while both loggers are alive, except that a logger which starts on a hot stove has to see it cool or get fresh fuel first.
- A stove's day is `used` or `unused` if it was watched for at least 23½ hours. Otherwise it's `partial` or `no data`, or `absent` if the household didn't have the stove.

## Options
With no options, the command prints a report of the stoves, the households and the weeks. `--table NAME` prints one table, and adding `--csv` prints it for a spreadsheet.

| Table | It has a row for each |
|-|-|
| `stoves` | stove, with its cooking minutes, lightings, refuelings, days and half-life |
| `households` | household, with its meals and the new stove's share |
| `weeks`, `household-weeks` | week from Monday, for the whole trial or for each household |
| `meals` | meal, with its times, its minutes of cooking and its stoves. It's `unsure` if a dead logger may hide the other kind of stove |
| `episodes` | episode, with its times, refuelings and peak in °C, and the note `readings stop` if the log ends before the fire is seen to |
| `days` | stove and day |

`--margin DEGREES` sets the margin. Lower it to 15 or so if the loggers sit far from the fire. Raise it if sudden sun, which the outdoor logger doesn't see, can heat one by 25 °C.

`--pause MINUTES` joins an episode to its household's meal if it's lit less than that long after the meal's latest end. It's a whole number from 0, the default, to 120. So `--pause 1` joins episodes that touch, and `--pause 11` makes one supper of ugali until 19:00 and tea from 19:10. A meal's `minutes` are those in which any of its stoves was cooking, so they leave out its pauses.

The command exits with 1 for a trial that can't be read, 2 for a wrong option and 3 if output was lost.

## Your own trial
Put `stoves.csv`, `outdoor.csv` and the stoves' logs in one folder. `stoves.csv` lists each stove, whether it's `new` or `old`, and its log. Every household in it counts toward the share, even one with no new stove, so leave a control group out.

    household,stove,kind,log
    Akinyi,jiko,new,logs/akinyi-jiko.csv
    Akinyi,three-stone,old,logs/akinyi-three-stone.csv

Each log, and `outdoor.csv`, looks like this. Times are Kenyan unless they have an offset. Use an empty file for a logger that was lost. A missing file stops the run, and so does any cell that can't be read.

    time,celsius
    2026-03-02 06:30,18.5

Log the stoves every 5 or 10 minutes. On the made-up trial, cooking minutes come out about 2% high at 5, and over 10% high at 30. A logger that rounds to whole degrees can seem stuck on a still night, and so lose days.

### Stoves that come and go
`stoves.csv` may have the columns `first` and `last`, for the first and last date on which the household had the stove. A blank sets no limit. Only readings from those dates count, and on other days the stove is `absent`. Here the weeks before Akinyi's jiko came are a baseline, with a `new %` of 0.

    household,stove,kind,log,first,last
    Akinyi,three-stone,old,logs/akinyi-three-stone.csv,,
    Akinyi,jiko,new,,2026-03-16,

### Loggers that are swapped
If a logger was swapped or moved, or also ran in the office, leave its stove's `log` blank, as the jiko's is above. Then say in `placements.csv` when each logger was on the stove. Times are written as in logs, a blank sets no limit, and rows may be in any order.

    household,stove,log,placed,removed
    Akinyi,jiko,logs/a.csv,2026-03-16 11:50,2026-03-30 09:30
    Akinyi,jiko,logs/b.csv,2026-03-30 09:35,

Readings count from ten minutes after `placed` up to `removed`. A swap loses no time, and splits no episode, if it leaves at most 30 minutes between readings that count, so loggers that read every 30 minutes leave almost no room for one.

A log may have several rows, but two rows for one stove or one file may only touch, and not overlap. A row has to name a listed stove, and can't use the outdoor log or a `log` from `stoves.csv`. Each stove needs a `log` or rows, but not both. `removed` has to be after `placed`, and `last` can't be before `first`. Each such mistake stops the run, and is reported with its file and line.

### Warnings
Warnings go to standard error, and change no table or exit code. They name faulty loggers, rows of `placements.csv` in which no reading counts, and these two cases:
- A stove rose to more than 50 °C above the outdoor air on a day that's called `unused`. Look at that day in its log, since a fire may have been missed. A rise is more than half a degree, so last night's tail gives no warning.
- A stove's readings in one minute are more than 20 °C apart, as when another logger's download is pasted under its own. The lowest is kept, which can erase the cooking, so mend that log.

## What's proved
The compiler proves these for every input. The proofs start from the cleaned readings, so they say nothing of a reading that was dropped as faulty, or thinned out for coming within five minutes of another. Most are about one stage of the program, and passing its results to the next is only tested. They don't rule out a crash.

**The weather isn't cooking.**
- Every episode starts with the stove warming more than twice as much as the air, and takes it at least the margin above the air.
- A stove whose readings are exactly a constant plus 1 to 10 whole times the outdoor temperature has no episodes. It has to have been seen steady or rising at two outdoor temperatures at least 1 °C apart.

**A tail of the stove's usual speed isn't cooking.** These take as given the learned half-life, and what such a stove loses between readings. That a far slower tail isn't cooking is only tested.
- In an episode's last interval between readings, the stove lost less than half of what it would with no fire.
- No episode ends on a tail or on weather, or holds more than 20 minutes of them in a row. Here a tail falls as fast as the half-life would have it in air that's the margin warmer, and weather keeps a stove under the margin while warming it at most twice as much as the air. There are two exceptions. One is a slow opening climb to over 50 °C above the air, which never stalls for over 20 minutes. The other is a fall to a simmer, which stays over 50 °C above the air until the stove holds up at 54½ °C or more. That it has really leveled off there is only tested.

**A sharp climb is in an episode,** unless the very next climb has over twice its heat, by the program's own measure. A sharp climb is a rise of 6 °C between two readings, beyond twice the rise of the air or the steep line, to a degree past the margin and the learned sunshine. Finding any other fire, and how long an episode lasts, are only tested.

**Days are counted truly.**
- A stove's episodes never overlap or span a gap in its readings. A day's cooking is exactly its minutes in them, and is never more than its watched minutes.
- A day is `used` or `unused` only if neither logger was silent too long for 23½ hours of it. It's `unused` exactly if it's within the stove's dates, was watched for that long and has no episode.
- Every minute between two readings at most 30 minutes apart is watched, if the outdoor logger is alive for half an hour either way, and the stove has been seen under the margin or getting fuel since the last gap.
- A stove is `absent` on exactly the days outside its dates. The trial's days follow one another, and include every day on which a stove was watched.
- The hot `unused` days to warn of are found exactly, from readings that aren't thinned. Printing the warning is only tested.

**What a logger read off its stove is ignored.** The readings that are kept for a stove are exactly those within its dates and its rows' times, and cleaning adds none. Exactly the rows that overlap on one stove or one file are refused, so no reading counts twice. Telling that two names are one file is only tested.

**Meals follow the pause.** Every episode is in exactly one meal, and two that overlap are in the same one. Meals are at least the pause apart, and only a shorter pause joins episodes. A meal begins and ends with its episodes, and counts each of their minutes once. A longer pause never splits a meal, and the pause changes no episode, day or share.

**A dead logger doesn't bend the share.**
- A household's day is counted exactly if it had a stove, and each one that it had was watched for 23½ hours. `new min` and `old min` are all the cooking on those days, and `new %` is the nearest percent. Adding up `days` and `left out` across households is only tested, as are all the counts of meals.
- `compared` and `change` are as described above. If the minutes found on the compared days are what they were a week earlier, `change` is 0 or unknown, whichever other days are left out.

## What's only tested
These are tested on simulated stoves, and never on real logs. To run the checks, use `stet prove` and `stet test --scripts`.
- The files are read, faulty readings are dropped, and mistakes are refused or warned of. The air's temperature between two outdoor readings is worked out, and is only proved to lie between them.
- Each stove gets its own readings and its complete days. Swapped loggers give the same tables as logs that were cut and pasted by hand.
- The half-life and the sunshine are learned.
- Real fires are found. On a made-up trial of 48 stoves and 12 weeks, every fire on a complete day is found to within 10 minutes, and no false one. An episode ends with its fire even if the stove is sometimes doused, or its logger feels the flames. A slow climb to 60 °C above the air is one fire, with readings 1 to 15 minutes apart.
- Sunshine isn't cooking. With cloud that changes by the hour, that's tested on idle stoves at up to 10 times the outdoor swing, and on used ones in up to 40 °C of sun. With cloud that changes between outdoor readings, it's up to 6 times on an idle stove, 4 times on a light one in use, and 21 °C of sun.
- A fire that burns through the warm hours of every day isn't taken for weather. That's tested for four working days, from 60 °C above the air, or 75 °C on the heaviest stoves and 70 °C in up to 20 °C of sun.
- A slow tail isn't cooking on a stove that's usually doused. If the stove is seen to cool, that's tested up to a half-life of 180, in up to 20 °C of sun and with 0.15 °C of noise. If the readings stop, or it's relit or doused, that's after three hours, in the shade and up to a half-life of 120. Before a relighting, it's also after 70 minutes up to a half-life of 50, and after 40 on a clean log.
- A simmer of three hours or more, at 55 °C or more above the air, is cooking, and a hot tail that never levels off isn't.
- Meals are labeled and counted, households are kept apart, and days are divided into weeks. The tables are compared with plain models.

## Where it can be wrong
None of these gives a warning, unless it leaves a day `unused` on which the stove rose to more than 50 °C above the air.

**Sunshine can pass for cooking.**
- A break in the cloud between two outdoor readings is cooking if it heats a stove by the margin. A smaller one can be too if the stove is still hot, and one beside a fire can be counted with it. Log the outdoor air more often, or raise `--margin`.
- Broken cloud in a slow tail can keep it as cooking. With 20 °C of sun, a 47-minute breakfast got 380 minutes. A very heavy, hot stove's tail can pass for a simmer that way too.
- A heavy stove that cooks three meals a day is never at rest in daylight, so its steep line may be missed. From a half-life of about an hour, that gave up to 2 false episodes for each 100 fires, and up to 6 that were over half an hour wrong.
- A stove has one line for the whole trial, of at most 10 times the outdoor swing. One that swings further, or is moved between shade and strong sun, can get false episodes.
- So can a stove that the weather takes more than 50 °C above the air, unless it follows a line by night as well as by day. It may not if it sits at the air's temperature by night, lags the air by 20 minutes or more, or burns through the small hours of most nights.

**A tail can pass for cooking.**
- A tail that's far slower than the stove's usual one is counted if the readings stop, or the stove is relit or doused, before its curve shows. The episode then has `readings stop`, or two fires become one. The curve takes at least 40 minutes and four readings. From 100 °C above the air, with readings to half a degree, it takes about 40 minutes at a half-life of 50, an hour at 90, 90 minutes at 120, and up to three hours at 180 or 240. A tail that's doused needs at least 90 minutes. Whole degrees, a cooler stove or the morning sun can take an hour or two more, and a half-life of over five hours never shows.
- With 0.5 °C of noise or more, even a slow tail that's left to cool can be counted for hours.
- A tail that slows to a half-life of about four hours while it's still 55 °C above the air can pass for a simmer, if the stove is then doused or relit. So can a faster one with 0.5 °C of noise or more.
- A fire that went out and was relit without a climb reads like a simmer, and is counted as one.

**A logger can add cooking.**
- A logger at the top of its range counts the tail until it reads lower. With one that tops out at 85 °C, a fire of 40 minutes got 75.
- All of a stove's loggers share one half-life, sunshine and line, so put each in the same spot. One that reads much hotter than the last, or takes over ten minutes to warm up, can look like a lighting or a refueling.
- One faulty reading in a warm tail is a short episode, and so are two hot ones in a row on a cold stove. A logger that sticks on a hot value for under six hours is cooking for that long.
- A wrong outdoor reading, such as 0, can give an idle stove with a steep line hours of cooking. Outdoor readings that disagree aren't warned of.

**Cooking can be missed, and its day may then be `unused`.**
- A logger that fell off unnoticed still counts as watching. So does one that sticks within six hours of being removed, or of its stove's last midnight.
- A long fire that's under about 50 °C above the air, at the same hours every day, is mostly taken for sunshine. Put the logger nearer the fire.
- A hotter one can be taken for a steep line on a stove with a half-life of an hour or more, if it warms with the morning and cools with the evening. That was seen at up to about 100 °C above the air, mostly for fires that end between 14:00 and 17:00.
- A fire isn't seen being lit unless it warms its logger by 2 °C in ten minutes, beyond twice the outdoor rise. One that stays within 50 °C of the air or the steep line needs 1.5 °C between readings too. A slow climb that stalls for over 20 minutes, or more than doubles its pace, before it gets that hot is dated from where it picks up.
- A simmer that the stove falls to as fast as in a tail is lost unless it levels off, at 55 °C or more above the air, for 20 minutes. It has to slow to losing about a fifth of that height an hour, or an eighth before a refueling, which can take a heavy stove three or four hours. A steep line can hide a level that's only just hot enough.
- If the readings stop in such a level, the episode ends where the fall began, with no note, since a logger that sticks looks the same. Rarely, that also happens while the stove is still settling slowly to a level of about 55 °C in the sun.
- A simmer within about 20 °C of the margin can be cut short, or taken whole for a tail. So can one that fades by a quarter or more in two or three hours. A fire that's left to die down ends soon after it starts to fade.
- A refueling only shows if the temperature dips before it, which it often doesn't on a heavy stove.
- A fire that's lit in a day's last half hour, just as the outdoor log ends, leaves its day `unused` with no warning, however hot it gets.
- A counted day may lack half an hour, even in mid-fire, and like meals can be timed a little differently. Either can show in `change`.

**A mistake in the files can go unnoticed.**
- Ditto marks (`"`) in a notes column of `stoves.csv` can drop a stove, since CSV reads what's between two of them as one cell.
- A household whose name has a no-break space on one row becomes two households.
- A column with any other name is ignored, so `first date` isn't read as `first`.
- A `placed` that ends in `11:50-12:00` is read as a time with an offset.
- One download that's saved for both of a household's stoves makes every meal `both`.
- Stray readings from the year 2000, in the outdoor log and a stove's, stretch the trial back to then and swell `left out`.

## For programmers
NOTES.md has the rules that must always hold, and the detailed ones that aren't given here. In src/, start from `read_trial` in main.stet and `study` in usage.stet. fire_rules.stet says what an episode has to be, and fire_end.stet finds where one ends. The tests in src/command/ run the whole command, and the scripts in test/ run the built program on large made-up trials.
