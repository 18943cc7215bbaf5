# Reviews
Each review is of the commit that it names. The bugs below have since been mended, except for the fire just after the outdoor log ends.

## 2027-01-07, at 8cb0a71
A second look at the same code, where the review below didn't go. Four more bugs, and none gives a warning. The program wasn't changed, so the two below are still open too.

### Bugs
This Python writes the trials. Run `tmp/main FOLDER --table episodes` or `--table days` on them.

```python
import math, os

air = lambda m: 15 + 12 * max(0, math.sin((m % 1440 - 390) * math.pi / 720)) + m // 60 % 2 / 2

def write(folder, *downloads, step=0.5, outdoor_end=2880):  # a download: °C over the air, by minute
    rows = lambda heat, step: "".join(
        f"2026-03-{2 + m // 1440:02} {m // 60 % 24:02}:{m % 60:02},"
        f"{round((air(m) + heat[m]) / step) * step}\n" for m in range(0, len(heat), 5))
    os.makedirs(folder)
    open(f"{folder}/stoves.csv", "w").write("household,stove,kind,log\nH1,hearth,old,hearth.csv\n")
    open(f"{folder}/outdoor.csv", "w").write("time,celsius\n" + rows([0] * (outdoor_end + 1), 0.5))
    open(f"{folder}/hearth.csv", "w").write(
        "time,celsius\n" + "".join(rows(heat, step) for heat in downloads))

def burn(*fires):  # (hour lit, hour out, °C over the air that it would settle at)
    loss = lambda heat: heat * (1 + heat / 300)  # a hot stove cools faster
    heats = [0]
    for m in range(2880):
        level = sum(level for lit, out, level in fires if 60 * lit <= m < 60 * out)
        heats.append(heats[-1] + (loss(level) - loss(heats[-1])) / 90)
    return heats

def hold(*fires):  # (hour lit, half-life of its tail); each holds 100 °C over the air for an hour
    left = lambda m: [0.5 ** (max(m - 60 * lit - 60, 0) / half) for lit, half in fires if 60 * lit < m]
    return [100 * ([0] + left(m))[-1] for m in range(2881)]

usual = [(6, 7, 100), (18, 19, 100), (30, 31, 100), (42, 43, 100)]
write("simmer", burn(*usual, (10, 11, 300), (11, 14, 80)))
write("gentler", burn(*usual, (10, 11, 250), (11, 14, 80)))
write("no-simmer", burn(*usual, (10, 11, 300)))
slow_supper = hold((6, 15), (12, 15), (18, 180), (30, 15), (42, 15))
write("whole", slow_supper, step=1)
write("halves", slow_supper)
write("pasted", burn(*usual), burn())
write("late", burn((47.5, 48, 200)), outdoor_end=2850)
```

**1. A long simmer is lost whole after a boil that's hotter than the stove's usual fires.**
- Input: `simmer`. On 2 March the stove boils from 10:00, is turned down at 11:00, and simmers until 14:00. From 11:00 it reads 272.5, 154.5, 123.5 and 111.5 °C on the hour, and then 63.5 once the fire is out. It cools by one law throughout, with no noise.
- Right answer: 10:00 to 14:00, 240 minutes. NOTES.md says that a fire that's turned down to a simmer is still cooking. This one never goes out, and keeps the stove 85 °C or more above the air, far from the simmers near the margin that README.md warns of. In `gentler`, the same simmer after a boil to 223 °C does give 240.
- The program gives 10:00 to 11:00, 60 minutes, so the day has 180 and not 360. That's just what it gives for `no-simmer`, where the fire is out at 11:00 and the stove reads 45 °C at 14:00.
- The cooling law of the project's own simulated stove shows it too, at a half-life of 90, with a boil of 450 and a simmer of 80 among fires of 80: 95 minutes for 270.

**2. A slow tail in the evening is cooking if the logger rounds to whole degrees, or has a little noise.**
- Input: `whole`. Supper ends at 19:00, and the stove is left to cool, where it's usually doused. It reads 116, 94, 78, 65, 55 and 46 °C on the hour, and never rises. The air isn't warming, the log goes on, and nothing is lit until morning, so this is neither of the bugs below.
- Right answer: 18:00 to 19:00, 60 minutes, since a tail is never cooking. `halves` is the same stove read to half a degree, and gives 60.
- The program gives 18:00 to 23:55, 355 minutes, so the day has 475 and not 180.
- Half degrees aren't safe either. With the 0.15 °C of noise that the project's tests use, such a supper got 285 to 390 minutes in 84 of 200 runs. Nor does it take dousing: with whole degrees, a stove that always cools fast and then slowly got 300 minutes for every 60-minute supper.

**3. Downloads that overlap and disagree erase the cooking, and the days are `unused`.**
- Input: `pasted`. The stove's log has two hours of cooking on each day. Pasted under it is the download of a spare logger, which lay idle on those days. So 07:00 on 2 March has both 79.5 and 17 °C.
- Right answer: a warning or a refusal. NOTES.md does say that the lowest reading of a minute is kept. But by its rule 8, a day on which the stove rose to more than 50 °C above the air is never `unused` without a warning.
- The program calls both days `unused`, with 1,440 minutes observed, and writes nothing to standard error.
- One download that's pasted twice, with its times three hours apart as UTC and Kenyan ones are, also lost every fire.

**4. A fire just after the outdoor log ends leaves its day `unused`.** This one is small.
- Input: `late`. The outdoor log ends at 23:30, as a half-hourly download of whole days does. The stove is lit then, and its own log climbs from 15.5 °C to 107 °C by midnight.
- Right answer: 3 March isn't `unused`, or is warned of, by rule 8. The air was 15.5 °C at 23:30.
- The program calls it `unused`, and writes nothing to standard error.

### For the owner to decide
I saw each of these, and none gave a warning.
- A short simmer is taken for the tail, as NOTES.md allows. After a boil toward 250 °C above the air, an hour's simmer at 60 counted for nothing, at half-lives of 40 to 90.
- A logger that tops out at 85 °C counts the tail until the stove falls below that. Fires of 40 and 60 minutes got 75 and 105, so the hotter stove gains share.
- An outdoor logger may stick for under 24 hours and still be alive. One that stuck from 05:00 to 21:00 gave 515 minutes of cooking to an idle stove that swings four times as far as the air.
- An outdoor reading of 0 isn't an error code. One of them added up to 250 minutes to such a stove, with outdoor readings three hours apart.
- With 1 °C of noise, seven steady fires that were never fed got 9 to 18 refuelings.
- Ditto marks (`"`) on two rows of a notes column in stoves.csv drop the second stove from the trial, since CSV reads them as one quoted cell.
- A household whose name has a no-break space on one row is two households that print alike.
- A `placed` of `2026-03-02 11:50-12:00` is read as a time with an offset, which is 02:50 the next day.

### What else was tried, with no bug found
- 2,000 simulated stoves in cold, coastal and hot climates, with rain and a drifting season, indoors and out. In 22, a fire was over half an hour wrong. All but one of those swing three or more times as far as the air, which README.md warns of. I didn't follow each one up.
- Idle stoves at 2 to 10 times the outdoor swing, whole or not, with outdoor readings up to three hours apart. A stove with a steep line that's taken into the shade. `--margin 15` with a logger far from the fire.
- A reading every second, and a year of readings every minute that climb, fall or jump about. Each took under a second.
- Repeated columns, CR line ends, escape codes in names, a log outside the folder, the years 1 and 9999, `24:00`, UTC in placements.csv, and the weekly tables as CSV.

## 2027-01-07, at afe5aef
Two bugs, and in both a cooling tail counts as cooking, which SPEC.md rules out. Neither gives a warning, and README.md listed neither. The program wasn't changed.

### Bugs
This Python writes the trials for both. Run `tmp/main FOLDER --table episodes` on them.

```python
import math, os

def write(folder, fires, sun=0, hours=48):  # fires: (hour lit, half-life of its tail)
    day = lambda m: max(0, math.sin((m % 1440 - 390) * math.pi / 720))
    air = lambda m: 15 + 12 * day(m) + m // 60 % 2 / 2  # never still, so never stuck
    def stove(m):  # each fire holds 100 °C over the air for exactly an hour
        lit = [(m - 60 * hour - 60, half) for hour, half in fires if 60 * hour < m]
        heat = 100 * 0.5 ** (max(lit[-1][0], 0) / lit[-1][1]) if lit else 0
        return air(m) + sun * day(m) + heat
    os.makedirs(folder)
    open(f"{folder}/stoves.csv", "w").write("household,stove,kind,log\nH1,hearth,old,hearth.csv\n")
    for name, read, end in ("outdoor", air, 48), ("hearth", stove, hours):
        open(f"{folder}/{name}.csv", "w").write("time,celsius\n" + "".join(
            f"2026-03-{2 + m // 1440:02} {m // 60 % 24:02}:{m % 60:02},{round(2 * read(m)) / 2}\n"
            for m in range(0, 60 * end + 1, 5)))

write("morning", [(6, 15), (12, 15), (18, 15), (30, 180), (42, 15)])
write("evening", [(6, 15), (12, 15), (18, 180), (30, 15), (42, 15)])
write("stops", [(6, 15), (12, 15), (20, 120)], hours=24)
write("goes-on", [(6, 15), (12, 15), (20, 120)])
```

**1. A slow tail in the morning is cooking, though the stove is left alone.**
- Input: `morning`. The stove is usually doused, but on 3 March it's left to cool after breakfast. From 07:00 it reads 117, 99, 86, 74.5, 66.5 and 58.5 °C on the hour, as the air warms from 17 to 27 °C.
- Right answer: 06:00 to 07:00, 60 minutes. From then on, its height above the air just halves every three hours. In `evening`, the same fire and tail at 18:00 do give 60.
- The program gives 06:00 to 11:00, 300 minutes, so the day has 360 and not 120.
- It doesn't take so slow a tail, or dousing. In other simulations, with 20 °C of sun, a half-life of 90 turned 60 minutes into 330. A very hot stove that always cools fast at first and then slowly, in that sun, got 13% to 84% too many minutes over four weeks. Those minutes go into the share.

**2. A slow tail is cooking if the readings stop in it.**
- Input: `stops`. Supper ends at 21:00, the stove reads 115.5, 85.5, 65.5 and 50.5 °C on the hour, and its log ends at midnight.
- Right answer: 20:00 to 21:00, 60 minutes. Three hours of a clean fall show that the fire is out. `goes-on` has the same readings and another day's, and gives 60. So does relighting the stove at 23:00, after only two hours of that fall.
- The program gives 20:00 to 00:00, 240 minutes, noted as `readings stop`. The day is complete and counted, with 360 minutes and not 180, and the report shows no note.
- Giving the stove in `goes-on` a `last` of 2026-03-02 does the same.

### For the owner to decide
README.md or NOTES.md allows each of these. I saw each one, and it gave no warning unless that's said.

Cooking is lost:
- A stove that's relit while hot, and holds its heat without climbing, isn't cooking. After a boil and half an hour's pause, three hours at 110 °C above the air counted for nothing. `--pause` can't help, since there's no episode to join.
- A fire of 40 °C above the air, from 10:00 to 16:00 every day, counts for 30 minutes a day.
- A logger that sticks for just under six hours, over supper, leaves the day `unused`. So does one that fell off, or half an hour's silence that holds the day's only cooking.
- A short fire that shows in only one reading is dropped as a spike. With readings 15 minutes apart, its day is `unused`, and the only warning is of one faulty reading.
- A very slow fire, and a daily one on a stove with a half-life of 120, were missed whole. Both gave the warning on hot unused days.
- A logger that rounds to whole degrees loses its days on still nights, with a warning.

Cooking is added:
- 35 °C of sun between two hourly outdoor readings was a 40-minute meal. An idle stove that was moved into strong, broken sun got four episodes a day.
- A logger that stuck on a hot value for five hours was cooking throughout.
- One faulty reading in a tail made an episode, and so did a swap to a logger that reads hotter.
- A slow tail was counted when the stove was relit after 40 minutes.

Meals and days are miscounted:
- With `--pause 30`, a fire at 00:10 on a counted day joins one from a left-out day. The tables then count its minutes, but not its meal.
- One download that's saved under both stoves' names makes every meal `both`.
- A column called `first date` and not `first` is ignored.
- Two readings dated 2000-01-01, in the outdoor log and one stove's, add 9,557 days to `left out`.

### What else was tried, with no bug found
- About 1,000 simulated stoves against their real fires: light, heavy and two-speed ones, mild and fierce fires, sun and shade, readings 1 to 30 minutes apart, and noise.
- 3,600 random logs with gaps, shuffled rows and extreme temperatures, at margins from 5 to 1,000 and pauses from 0 to 120. Nothing panicked, and all 13,479 meals, their labels and their counts matched a separate model.
- Odd values of `--pause`. Files with a byte-order mark, CR LF, blank lines, repeated rows, decimal commas or a last line cut short. Links, names that look like formulas, and a full disk.
- A year of 120 stoves, which takes 5 s and 40 MB.
