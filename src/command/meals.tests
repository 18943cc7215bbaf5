// How episodes are joined into meals, with and without a pause.
import server/scenarios { run_command, write_file }
import ../kitchen { Fire }
import ./trials {
  Trial, akinyis_stoves, meals_header, mild_log, mild_outdoor, printed, trial_of, weekend,
  with_trial,
}

test "two stoves burning together make one meal" with scenarios {
  with_trial(weekend(), () => {
    expect run_command("trial --table meals") == printed("""
      household  began             ended             minutes  cooked on  stoves
      Akinyi     2026-03-07 07:00  2026-03-07 07:30       30  new only   jiko
      Akinyi     2026-03-07 18:00  2026-03-07 21:00      180  both       jiko + hearth
      Akinyi     2026-03-08 18:00  2026-03-08 19:00       60  new only   jiko
      Akinyi     2026-03-09 07:00  2026-03-09 07:30       30  new only   jiko
      Akinyi     2026-03-09 12:00  2026-03-09 12:50       50  old only   hearth
      Akinyi     2026-03-09 18:00  2026-03-09 20:00      120  new only   jiko
      """)
  })
}

test "the stoves of different households never share a meal" with scenarios {
  with_trial(weekend(), () => {
    write_file("trial/stoves.csv", akinyis_stoves.replace("Akinyi,hearth", "Baraka,hearth"))
    output = run_command("trial --table meals").stdout
    expect output.lines().size == 8 and not output.contains("both")
  })
}

// The times are on the clock, where 2430 is 00:30 the next day.
fn fire_from(lit: Int, ended: Int, day: Int = 0) -> Fire {
  midnight = day * 1440
  Fire {
    start: midnight + lit / 100 * 60 + lit % 100,
    end: midnight + ended / 100 * 60 + ended % 100,
  }
}

// Each stove is its household, name and kind, with its fires. Its readings keep in step with the
// first of those.
fn mild_trial(listed: [(Str, List<Fire>)], from_day: Int = 0, to_day: Int = 1) -> Trial {
  trial_of(
    mild_outdoor(to_day),
    listed.map(((stove, fires)) => {
      log = mild_log(from_day, to_day, fires, offset: fires[0].start % 30)
      ("{stove},{stove.replace(",", "-")}.csv", log)
    }),
  )
}

const h1_jiko = "H1,jiko,new"
const h1_hearth = "H1,three-stone,old"

const households_header = "household,days,left out,new only,old only,both,new min,old min,new %"

fn tea_after_ugali() -> Trial {
  teas: List<Fire> = [fire_from(640, 710), fire_from(1910, 1940)]
  mild_trial([(h1_jiko, teas), (h1_hearth, [fire_from(1800, 1900)])])
}

test "tea ten minutes after ugali is one meal from a pause of 11, with no more cooking"
    with scenarios {
  with_trial(tea_after_ugali(), () => {
    expect run_command("trial --table meals --csv --pause 10") == printed("""
      {meals_header}
      H1,2026-03-02 06:40,2026-03-02 07:10,30,new only,jiko
      H1,2026-03-02 18:00,2026-03-02 19:00,60,old only,three-stone
      H1,2026-03-02 19:10,2026-03-02 19:40,30,new only,jiko
      """)
    expect run_command("trial --table meals --csv --pause 11") == printed("""
      {meals_header}
      H1,2026-03-02 06:40,2026-03-02 07:10,30,new only,jiko
      "H1","2026-03-02 18:00","2026-03-02 19:40","90","both","three-stone + jiko"
      """)
    expect run_command("trial --table households --csv --pause 11")
      == printed("{households_header}\nH1,1,0,1,0,1,60,60,50")
  })
}

test "the report says which pauses are joined" with scenarios {
  with_trial(tea_after_ugali(), () => {
    expect run_command("trial --pause 30") == printed("""
      COOKING ON EACH STOVE
      A day is unknown, and not in the minutes per day, if a logger was dead for part of it.
      The half-life is the minutes that the stove takes to cool halfway to the outdoor air.

      household  stove        kind  minutes  per day  lightings  refuelings  days used  unused  unknown  half-life
      H1         jiko         new        60       60          2           0          1       0        0         15
      H1         three-stone  old        60       60          1           0          1       0        0         15

      MEALS IN EACH HOUSEHOLD
      Meals cooked on the new stove only, on the old only, or on both. Pauses under 30 min are joined.
      A day is left out unless all of the household's loggers were alive.

      household  days  left out  new only  old only  both  new min  old min  new %
      H1            1         0         1         0     1       60       60     50

      THE NEW STOVE'S SHARE BY WEEK
      The same days, with all households together. The change is in percentage points.
      It compares only the days that a household also had counted seven days before.

      week of     days  left out  new only  old only  both  new min  old min  new %  compared  change
      2026-03-02     1         0         1         0     1       60       60     50         0       -
      """)
    plain = run_command("trial")
    expect plain.stdout.contains("the new stove only, on the old only, or on both at once.\n")
    expect run_command("trial --pause 0") == plain
  })
}

test "a pause is a whole number from 0 to 120" with scenarios {
  with_trial(tea_after_ugali(), () => {
    for wrong in ["121", "-1", "1.5", "10m", "ten", "0x10", "1e1", "99999999999999999999", ""] {
      result = run_command("trial --pause {wrong}")
      expect result.exit_code == 2 and result.stdout == "" and result.stderr.contains("pause")
    }

    expect run_command("--help").stdout.contains("--pause MINUTES")
  })
}

test "a pause of 1 joins episodes that touch, and the default doesn't" with scenarios {
  trial = mild_trial([(h1_jiko, [fire_from(1900, 1930)]), (h1_hearth, [fire_from(1800, 1900)])])
  with_trial(trial, () => {
    expect run_command("trial --table meals --csv --pause 1") == printed("""
      {meals_header}
      "H1","2026-03-02 18:00","2026-03-02 19:30","90","both","three-stone + jiko"
      """)
    expect run_command("trial --table meals --csv").stdout.lines().size == 3
  })
}

test "a meal may have several pauses, and never takes in a neighbor's fire" with scenarios {
  listed: List<(Str, List<Fire>)> = [
    (h1_jiko, [fire_from(1040, 1110), fire_from(1310, 1340)]),
    (h1_hearth, [fire_from(1000, 1300), fire_from(1400, 1430)]),
    ("H2,jiko,new", [fire_from(1440, 1510)]),
  ]
  with_trial(mild_trial(listed), () => {
    expect run_command("trial --table households --csv --pause 30")
      == printed("{households_header}\nH1,1,0,0,0,1,60,210,22\nH2,1,0,1,0,0,30,0,100")
    expect run_command("trial --table meals --csv --pause 30") == printed("""
      {meals_header}
      "H1","2026-03-02 10:00","2026-03-02 14:30","240","both","three-stone + jiko"
      H2,2026-03-02 14:40,2026-03-02 15:10,30,new only,jiko
      """)
  })
}

test "the longest pause joins one stove's fires, unless they're two hours apart" with scenarios {
  fires: List<Fire> = [fire_from(1200, 1300), fire_from(1430, 1500), fire_from(1700, 1800)]
  with_trial(mild_trial([(h1_jiko, fires)]), () => {
    expect run_command("trial --table households --csv --pause 120")
      == printed("{households_header}\nH1,1,0,2,0,0,150,0,100")
  })
}

test "a meal that pauses over Sunday midnight is Sunday's, and its minutes stay in their weeks"
    with scenarios {
  listed: List<(Str, List<Fire>)> = [
    (h1_jiko, [fire_from(2400, 2430, day: 6)]),
    (h1_hearth, [fire_from(2240, 2340, day: 6)]),
  ]
  with_trial(mild_trial(listed, from_day: 6, to_day: 8), () => {
    expect run_command("trial --table weeks --csv --pause 30") == printed("""
      week of,days,left out,new only,old only,both,new min,old min,new %,compared,change
      2026-03-02,1,0,0,0,1,0,60,0,0,
      2026-03-09,1,0,0,0,0,30,0,100,0,
      """)
  })
}

test "a meal is unsure if it goes on after a pause into a day with a dead logger" with scenarios {
  trial = Trial {
    outdoor: mild_outdoor(2),
    stoves: akinyis_stoves,
    logs: [
      ("jiko.csv", mild_log(0, 2, [fire_from(2200, 2300), fire_from(2430, 2500)])),
      ("hearth.csv", mild_log(0, 1, [])),
    ],
  }

  with_trial(trial, () => {
    expect run_command("trial --table meals --csv --pause 90").stdout.contains("23:00,60,new only")
    expect run_command("trial --table meals --csv --pause 91")
      == printed("{meals_header}\nAkinyi,2026-03-02 22:00,2026-03-03 01:00,90,unsure,jiko")
    expect run_command("trial --table households --csv --pause 91")
      == printed("{households_header}\nAkinyi,1,1,0,0,0,60,0,100")
  })
}
