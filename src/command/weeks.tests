// Which days are compared, and the change in the share from week to week.
import server/scenarios { run_command }
import ./trials { Trial, log_with, printed, trial_of, with_trial }

// The days on which a stove's logger was alive, each with the minutes that it cooked from noon.
type Lunches = List<(Int, Int)>

data Home { name: Text, jiko: Lunches, hearth: Lunches }

// A cold stove wavers by a degree, so that its logger doesn't look stuck.
fn tidy_log(lunches: Lunches, interval: Int) -> Text {
  var rows = List<(Int, Text)>()
  for (day, cooked) in lunches {
    for minute in 0..=1440 by interval {
      cold = 20 + day / 7 % 2 + minute / interval % 2
      celsius = if cooked == 0 or minute <= 720 {
        cold
      } else if minute <= 720 + cooked {
        120
      } else {
        [70, 45, 32, 26].get((minute - 750 - cooked) / 30) else cold
      }

      rows.push((day * 1440 + minute, "{celsius}"))
    }
  }

  log_with(rows)
}

// The outdoor logger is alive whenever the first household's jiko's is.
fn tidy_trial(homes: [Home]) -> Trial {
  var listed = List<(Text, Text)>()
  for home in homes {
    for (stove, kind, lunches) in [("jiko", "new", home.jiko), ("hearth", "old", home.hearth)] {
      log = "{home.name.lower_ascii()}-{stove}.csv"
      listed.push(("{home.name},{stove},{kind},{log}", tidy_log(lunches, 30)))
    }
  }

  trial_of(tidy_log(homes[0].jiko.map(((day, _)) => (day, 0)), 180), listed)
}

// Nobody cooks differently in the second week, when the logger on Baraka's hearth is dead.
const steady_homes: List<Home> = [
  Home { name: "Akinyi", jiko: [(0, 90), (7, 90)], hearth: [(0, 0), (7, 0)] },
  Home { name: "Baraka", jiko: [(0, 0), (7, 0)], hearth: [(0, 90)] },
]

test "a dead logger isn't a change in the weekly share" with scenarios {
  with_trial(tidy_trial(steady_homes), () => {
    expect run_command("trial --table weeks") == printed("""
      week of     days  left out  new only  old only  both  new min  old min  new %  compared  change
      2026-03-02     2        12         1         1     0       90       90     50         0       -
      2026-03-09     1         1         1         0     0       90        0    100         1       0
      """)
  })
}

// The writer quotes every cell of a row that has a sign in it.
test "a real change in the weekly share has its sign" with scenarios {
  home = Home {
    name: "Akinyi",
    jiko: [(0, 60), (7, 90), (14, 60)],
    hearth: [(0, 60), (7, 30), (14, 90)],
  }

  with_trial(tidy_trial([home]), () => {
    expect run_command("trial --table household-weeks --csv") == printed("""
      household,week of,days,left out,new only,old only,both,new min,old min,new %,compared,change
      Akinyi,2026-03-02,1,6,0,0,1,60,60,50,0,
      "Akinyi","2026-03-09","1","6","0","0","1","90","30","75","1","+25"
      "Akinyi","2026-03-16","1","0","0","0","1","60","90","40","1","-35"
      """)
  })
}

test "the report says which days are compared" with scenarios {
  with_trial(tidy_trial(steady_homes), () => {
    expect run_command("trial").stdout.ends_with("""
      THE NEW STOVE'S SHARE BY WEEK
      The same days, with all households together. The change is in percentage points.
      It compares only the days that a household also had counted seven days before.

      {run_command("trial --table weeks").stdout}
      """)
  })
}

test "a day that's left out takes the day a week before it out of the change" with scenarios {
  home = Home {
    name: "Akinyi",
    jiko: [(0, 60), (1, 0), (7, 60), (8, 0)],
    hearth: [(0, 0), (1, 180), (7, 0)],
  }

  with_trial(tidy_trial([home]), () => {
    expect run_command("trial --table household-weeks --csv") == printed("""
      household,week of,days,left out,new only,old only,both,new min,old min,new %,compared,change
      Akinyi,2026-03-02,2,5,1,1,0,60,180,25,0,
      Akinyi,2026-03-09,1,1,1,0,0,60,0,100,1,0
      """)
  })
}

// Akinyi goes from 33⅓% to 66⅔%, which is +34 only if each is rounded first.
test "a household that joins late isn't in that week's change" with scenarios {
  homes = [
    Home { name: "Akinyi", jiko: [(0, 60), (7, 120)], hearth: [(0, 120), (7, 60)] },
    Home { name: "Baraka", jiko: [(7, 0)], hearth: [(7, 300)] },
  ]
  with_trial(tidy_trial(homes), () => {
    expect run_command("trial --table weeks") == printed("""
      week of     days  left out  new only  old only  both  new min  old min  new %  compared  change
      2026-03-02     1        13         0         0     1       60      120     33         0       -
      2026-03-09     2         0         0         1     1      120      360     25         1     +34
      """)
  })
}

test "each week's change pools the minutes of the households that it can compare" with scenarios {
  homes = [
    Home {
      name: "Akinyi",
      jiko: [(0, 60), (7, 30), (14, 60)],
      hearth: [(0, 60), (7, 90), (14, 60)],
    },
    Home { name: "Baraka", jiko: [(0, 180), (7, 0)], hearth: [(0, 0), (7, 120)] },
  ]
  with_trial(tidy_trial(homes), () => {
    expect run_command("trial --table weeks") == printed("""
      week of     days  left out  new only  old only  both  new min  old min  new %  compared  change
      2026-03-02     2        12         1         0     1      240       60     80         0       -
      2026-03-09     2        12         0         1     1       30      210     13         2     -67
      2026-03-16     1         1         0         0     1       60       60     50         1     +25
      """)
  })
}

test "a day is compared with the one seven days before, and no other" with scenarios {
  home = Home {
    name: "Akinyi",
    jiko: [(0, 60), (8, 60), (14, 60)],
    hearth: [(0, 60), (8, 0), (14, 180)],
  }

  with_trial(tidy_trial([home]), () => {
    expect run_command("trial --table weeks") == printed("""
      week of     days  left out  new only  old only  both  new min  old min  new %  compared  change
      2026-03-02     1         6         0         0     1       60       60     50         0       -
      2026-03-09     1         6         1         0     0       60        0    100         0       -
      2026-03-16     1         0         0         0     1       60      180     25         0       -
      """)
  })
}

test "the change is unknown if the compared days had no cooking a week before" with scenarios {
  home = Home {
    name: "Akinyi",
    jiko: [(0, 0), (1, 60), (7, 90)],
    hearth: [(0, 0), (1, 60), (7, 0)],
  }

  with_trial(tidy_trial([home]), () => {
    expect run_command("trial --table weeks --csv") == printed("""
      week of,days,left out,new only,old only,both,new min,old min,new %,compared,change
      2026-03-02,2,5,0,0,1,60,60,50,0,
      2026-03-09,1,0,1,0,0,90,0,100,1,
      """)
  })
}
