# stove-meals
Finds cooking in the temperature logs of a cookstove trial. It compares each stove with the outdoor air, learns how that stove cools and how much the sun warms it, and finds lightings, refuelings and the end of cooking. A household's overlapping episodes are joined into meals. The report gives the cooking minutes on each stove, the meals that used an old stove beside the new one, and the new stove's share by week.

## Running it
    stet build                                   # writes tmp/main
    python3 example/make_trial.py tmp/trial      # a made-up trial to try it on
    tmp/main tmp/trial                           # the report
    tmp/main tmp/trial --table meals --csv       # one table, for a spreadsheet

The report on that trial ends with:

    week of     days  left out  new only  old only  both  new min  old min  new %  compared  change
    2026-03-02    21         0        16        31     8     1455     2585     36         0       -
    2026-03-09    18         3        18        20     9     1665     1915     47        18     +10
    2026-03-16    18         3        27        14     6     2025     1165     63        15     +18
    2026-03-23    21         0        35         9     9     2935     1175     71        18     +12

`days` counts each household's days on which all of its loggers were alive, and the rest are `left out`. `new only`, `old only` and `both` count meals. A `-` is unknown, and is an empty cell in CSV.

`new %` describes only the counted days, since nobody can know what a left-out day held. So it can move when days are left out, even if nobody cooks differently.

To see whether the cooking changed, read `change`. A household's day is `compared` if it's counted, and so was that household's day seven days earlier. `change` is the new stove's percent of the minutes on the compared days, less its percent on the days seven days before those, with the row's households pooled. It needn't equal the difference between two rows' `new %`. It's unknown if no day is compared, or if either side has no cooking.

| `--table` | Has a row for each |
|-|-|
| `stoves` | stove, with its cooking minutes, lightings, refuelings, days and cooling half-life |
| `households` | household, with its meals and the new stove's share |
| `weeks`, `household-weeks` | week from Monday, for the whole trial or for each household |
| `meals` | meal, with when it was and which stoves cooked it |
| `episodes` | lighting, with its refuelings, its end and its peak in °C |
| `days` | stove and day: `used`, `unused`, `partial` or `no data` |

A fire has to take its logger 25 °C above what the air and the sun explain. Lower that with `--margin 15` if the loggers sit far from the fire. Raise it if sudden direct sun, which the outdoor logger doesn't see, can heat one by that much.

Warnings about faulty loggers go to standard error. It exits with 1 for a trial that can't be read, 2 for a wrong option and 3 if output was lost.

## A trial's folder
`stoves.csv` lists the stoves. The kind is `new` or `old`, and the log is a file inside the folder.

    household,stove,kind,log
    Akinyi,jiko,new,logs/akinyi-jiko.csv
    Akinyi,three-stone,old,logs/akinyi-three-stone.csv

Every listed household is in the share, even one with no new stove, so keep a control group out of this list.

Each log, and `outdoor.csv`, looks like this. Times are Kenyan unless they have an offset. Use an empty file for a logger that was lost.

    time,celsius
    2026-03-02 06:30,18.5

Stoves need a reading at least every 30 minutes, and the outdoor log every three hours. Every 5 or 10 minutes is best: on the made-up trial, cooking minutes come out about 2% high at 5, and over 10% high at 30.

A stove's logger that holds one value for six hours is taken to be dead. One that rounds to whole degrees can do that on a still night, and so lose days.

## What's proved
- Every episode starts with the stove warming by more than twice what the outdoor air did. A stove that never gets the margin above the air has no episodes.
- An episode never runs on into its tail: between its last two readings, the stove lost less than half of what it would have with no fire.
- A stove's episodes never overlap, and each day gets exactly the cooking minutes that fall in it.
- Every episode is in exactly one meal, meals never overlap, and a meal has no minute outside its episodes.
- A day is `unused` exactly when it has at least 23½ observed hours and no cooking.
- A household's new and old minutes come from exactly the days on which each of its stoves has that many observed hours.
- `compared` is exactly the number of days on which each of a household's stoves has that many observed hours, and had them seven days before.
- If each stove's minutes on the compared days are what they were seven days before, `change` is 0 or unknown, whichever other days are left out. That's about the minutes that were found: like meals can be timed a little differently, and a counted day may lack half an hour.

## What's only tested
Those proofs are about each stage alone, and take the cleaned readings and the learned cooling as given. These are only tested, on simulated stoves and never on real logs:
- Reading the files, telling that a logger is dead, and so which hours were observed.
- Learning the half-life and the sunshine, working out what a stove loses with no fire, and keeping sunshine from prolonging a fire.
- That real fires are found, and how closely they and their refuelings are timed. On a made-up trial of 48 stoves and 12 weeks, every fire on a complete day is found to within 10 minutes, and no false one. A refueling only shows if the temperature dips before it, which it often doesn't on a heavy stove.
- Passing each stage's results to the next, labeling and counting meals, the percentages, the size of a real change, and the printed tables.
