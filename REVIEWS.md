# Reviews

## 2027-01-07, at afe5aef
Two bugs, and in both a cooling tail counts as cooking, which SPEC.md rules out. Neither gives a warning, and README.md listed neither. The program wasn't changed.

### Bugs
This Python writes the trials for both. Run `tmp/main FOLDER --table episodes` on them.

```python
import math, os

def write(folder, fires, sun=0, hours=48):  # fires: (hour lit, half-life of its tail)
    day = lambda m: max(0, math.sin((m % 1440 - 390) * math.pi / 720))
    air = lambda m: 15 + 12 * day(m) + m // 60 % 2 / 2  # never still, so never stuck
    def stove(m):  # each fire holds 100 °C over the air for exactly an hour
        lit = [(m - 60 * hour - 60, half) for hour, half in fires if 60 * hour < m]
        heat = 100 * 0.5 ** (max(lit[-1][0], 0) / lit[-1][1]) if lit else 0
        return air(m) + sun * day(m) + heat
    os.makedirs(folder)
    open(f"{folder}/stoves.csv", "w").write("household,stove,kind,log\nH1,hearth,old,hearth.csv\n")
    for name, read, end in ("outdoor", air, 48), ("hearth", stove, hours):
        open(f"{folder}/{name}.csv", "w").write("time,celsius\n" + "".join(
            f"2026-03-{2 + m // 1440:02} {m // 60 % 24:02}:{m % 60:02},{round(2 * read(m)) / 2}\n"
            for m in range(0, 60 * end + 1, 5)))

write("morning", [(6, 15), (12, 15), (18, 15), (30, 180), (42, 15)])
write("evening", [(6, 15), (12, 15), (18, 180), (30, 15), (42, 15)])
write("stops", [(6, 15), (12, 15), (20, 120)], hours=24)
write("goes-on", [(6, 15), (12, 15), (20, 120)])
```

**1. A slow tail in the morning is cooking, though the stove is left alone.**
- Input: `morning`. The stove is usually doused, but on 3 March it's left to cool after breakfast. From 07:00 it reads 117, 99, 86, 74.5, 66.5 and 58.5 °C on the hour, as the air warms from 17 to 27 °C.
- Right answer: 06:00 to 07:00, 60 minutes. From then on, its height above the air just halves every three hours. In `evening`, the same fire and tail at 18:00 do give 60.
- The program gives 06:00 to 11:00, 300 minutes, so the day has 360 and not 120.
- It doesn't take so slow a tail, or dousing. In other simulations, with 20 °C of sun, a half-life of 90 turned 60 minutes into 330. A very hot stove that always cools fast at first and then slowly, in that sun, got 13% to 84% too many minutes over four weeks. Those minutes go into the share.

**2. A slow tail is cooking if the readings stop in it.**
- Input: `stops`. Supper ends at 21:00, the stove reads 115.5, 85.5, 65.5 and 50.5 °C on the hour, and its log ends at midnight.
- Right answer: 20:00 to 21:00, 60 minutes. Three hours of a clean fall show that the fire is out. `goes-on` has the same readings and another day's, and gives 60. So does relighting the stove at 23:00, after only two hours of that fall.
- The program gives 20:00 to 00:00, 240 minutes, noted as `readings stop`. The day is complete and counted, with 360 minutes and not 180, and the report shows no note.
- Giving the stove in `goes-on` a `last` of 2026-03-02 does the same.

### For the owner to decide
README.md or NOTES.md allows each of these. I saw each one, and it gave no warning unless that's said.

Cooking is lost:
- A stove that's relit while hot, and holds its heat without climbing, isn't cooking. After a boil and half an hour's pause, three hours at 110 °C above the air counted for nothing. `--pause` can't help, since there's no episode to join.
- A fire of 40 °C above the air, from 10:00 to 16:00 every day, counts for 30 minutes a day.
- A logger that sticks for just under six hours, over supper, leaves the day `unused`. So does one that fell off, or half an hour's silence that holds the day's only cooking.
- A short fire that shows in only one reading is dropped as a spike. With readings 15 minutes apart, its day is `unused`, and the only warning is of one faulty reading.
- A very slow fire, and a daily one on a stove with a half-life of 120, were missed whole. Both gave the warning on hot unused days.
- A logger that rounds to whole degrees loses its days on still nights, with a warning.

Cooking is added:
- 35 °C of sun between two hourly outdoor readings was a 40-minute meal. An idle stove that was moved into strong, broken sun got four episodes a day.
- A logger that stuck on a hot value for five hours was cooking throughout.
- One faulty reading in a tail made an episode, and so did a swap to a logger that reads hotter.
- A slow tail was counted when the stove was relit after 40 minutes.

Meals and days are miscounted:
- With `--pause 30`, a fire at 00:10 on a counted day joins one from a left-out day. The tables then count its minutes, but not its meal.
- One download that's saved under both stoves' names makes every meal `both`.
- A column called `first date` and not `first` is ignored.
- Two readings dated 2000-01-01, in the outdoor log and one stove's, add 9,557 days to `left out`.

### What else was tried, with no bug found
- About 1,000 simulated stoves against their real fires: light, heavy and two-speed ones, mild and fierce fires, sun and shade, readings 1 to 30 minutes apart, and noise.
- 3,600 random logs with gaps, shuffled rows and extreme temperatures, at margins from 5 to 1,000 and pauses from 0 to 120. Nothing panicked, and all 13,479 meals, their labels and their counts matched a separate model.
- Odd values of `--pause`. Files with a byte-order mark, CR LF, blank lines, repeated rows, decimal commas or a last line cut short. Links, names that look like formulas, and a full disk.
- A year of 120 stoves, which takes 5 s and 40 MB.
