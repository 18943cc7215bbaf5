// Where a fire ends, if its tail or its simmer is far from the stove's usual ones.
import server/scenarios { run_command, write_file }
import ../hearth { Hearth, Spell }
import ./trials {
  Trial, episodes_header, heavy_hearth, log_through, lone_jiko, meals_header, one_days_air, printed,
  trial_of_hearths, two_meals_a_day, with_trial,
}

// The stove is doused after every fire but its third. These readings follow that from 09:20 to
// 10:30.
fn relit_jiko(between: Str) -> Trial {
  doused = "20 120 120 120 60 36 26 22"
  celsius = "{doused} {doused} 20 120 120 120 {between} 130 130 130 60 36 26 22 21"
  lone_jiko(log_through(celsius, 10, from: 360), log_through("20 20.5 20", 180, from: 360))
}

test "a slow tail isn't cooking when the stove is lit again" with scenarios {
  with_trial(relit_jiko("107 96 86 77 70 63 58 53"), () => {
    expect run_command("trial --table episodes --csv") == printed("""
      household,stove,lit,ended,minutes,peak,refueled,note
      H1,jiko,2026-03-02 06:00,2026-03-02 06:30,30,120,,
      H1,jiko,2026-03-02 07:20,2026-03-02 07:50,30,120,,
      H1,jiko,2026-03-02 08:40,2026-03-02 09:10,30,120,,
      H1,jiko,2026-03-02 10:30,2026-03-02 11:00,30,130,,
      """)
  })
}

// Each spell is the hour in which its fire burns, and the half-life of its tail.
fn spells_at(hours: [(Int, Int)]) -> List<Spell> {
  hours.map(((hour, half_life)) => Spell { lit: hour * 60, half_life })
}

test "a slow tail isn't cooking if the logger rounds to whole degrees" with scenarios {
  spells = spells_at([(6, 15), (12, 15), (18, 180), (30, 15), (42, 15)])
  with_trial(trial_of_hearths([Hearth { spells, rounding: :wholes }.readings()]), () => {
    expect run_command("trial --table episodes --csv") == printed("""
      {episodes_header}
      H1,hearth,2026-03-02 06:00,2026-03-02 07:00,60,117,,
      H1,hearth,2026-03-02 12:00,2026-03-02 13:00,60,127,,
      H1,hearth,2026-03-02 18:00,2026-03-02 19:00,60,116,,
      H1,hearth,2026-03-03 06:00,2026-03-03 07:00,60,117,,
      H1,hearth,2026-03-03 18:00,2026-03-03 19:00,60,116,,
      """)
  })
}

test "a slow tail isn't cooking as the morning warms" with scenarios {
  spells = spells_at([(6, 15), (12, 15), (18, 15), (30, 180), (42, 15)])
  with_trial(trial_of_hearths([Hearth { spells }.readings()]), () => {
    expect run_command("trial --table episodes --csv") == printed("""
      {episodes_header}
      H1,hearth,2026-03-02 06:00,2026-03-02 07:00,60,117,,
      H1,hearth,2026-03-02 12:00,2026-03-02 13:00,60,128,,
      H1,hearth,2026-03-02 18:00,2026-03-02 19:00,60,117,,
      H1,hearth,2026-03-03 06:00,2026-03-03 07:00,60,117,,
      H1,hearth,2026-03-03 18:00,2026-03-03 19:00,60,117,,
      """)
  })
}

// H2's log goes on past its last day, and H3's fire is still burning.
test "a slow tail isn't cooking if the readings stop in it" with scenarios {
  spells = spells_at([(6, 15), (12, 15), (20, 120)])
  burning = spells[..2] + [Spell { lit: 1200, minutes: 240 }]
  hearths = [
    Hearth { spells, until: 1440 },
    Hearth { spells },
    Hearth { spells: burning, until: 1440 },
  ]
  with_trial(trial_of_hearths(hearths.map(each => each.readings())), () => {
    write_file(
      "trial/stoves.csv",
      """
        household,stove,kind,log,last
        H1,hearth,old,H1.csv,
        H2,hearth,old,H2.csv,2026-03-02
        H3,hearth,old,H3.csv,
        """,
    )
    expect run_command("trial --table episodes --csv") == printed("""
      {episodes_header}
      H1,hearth,2026-03-02 06:00,2026-03-02 07:00,60,117,,
      H1,hearth,2026-03-02 12:00,2026-03-02 13:00,60,128,,
      H1,hearth,2026-03-02 20:00,2026-03-02 21:00,60,116,,
      H2,hearth,2026-03-02 06:00,2026-03-02 07:00,60,117,,
      H2,hearth,2026-03-02 12:00,2026-03-02 13:00,60,128,,
      H2,hearth,2026-03-02 20:00,2026-03-02 21:00,60,116,,
      H3,hearth,2026-03-02 06:00,2026-03-02 07:00,60,117,,
      H3,hearth,2026-03-02 12:00,2026-03-02 13:00,60,128,,
      H3,hearth,2026-03-02 20:00,2026-03-03 00:00,240,116,,readings stop
      """)
  })
}

test "a simmer that levels off before a refueling is cooking" with scenarios {
  with_trial(relit_jiko("100 91 87 85 84 84 83.5 83.5"), () => {
    expect run_command("trial --table episodes --csv") == printed("""
      household,stove,lit,ended,minutes,peak,refueled,note
      H1,jiko,2026-03-02 06:00,2026-03-02 06:30,30,120,,
      H1,jiko,2026-03-02 07:20,2026-03-02 07:50,30,120,,
      H1,jiko,2026-03-02 08:40,2026-03-02 11:00,140,130,10:30,
      """)
  })
}

test "a long simmer after a hard boil is cooking, and that boil's tail alone isn't" with scenarios {
  boil = two_meals_a_day + [(10, 11, 300)]
  with_trial(trial_of_hearths([heavy_hearth(boil + [(11, 14, 80)]), heavy_hearth(boil)]), () => {
    expect run_command("trial --table episodes --csv") == printed("""
      {episodes_header}
      H1,hearth,2026-03-02 06:00,2026-03-02 07:00,60,80,,
      H1,hearth,2026-03-02 10:00,2026-03-02 14:00,240,273,,
      H1,hearth,2026-03-02 18:00,2026-03-02 19:00,60,80,,
      H1,hearth,2026-03-03 06:00,2026-03-03 07:00,60,80,,
      H1,hearth,2026-03-03 18:00,2026-03-03 19:00,60,78,,
      H2,hearth,2026-03-02 06:00,2026-03-02 07:00,60,80,,
      H2,hearth,2026-03-02 10:00,2026-03-02 11:00,60,273,,
      H2,hearth,2026-03-02 18:00,2026-03-02 19:00,60,79,,
      H2,hearth,2026-03-03 06:00,2026-03-03 07:00,60,80,,
      H2,hearth,2026-03-03 18:00,2026-03-03 19:00,60,78,,
      """)
  })
}

const boil_simmer_boil = """
  16 16 16 16 15.5 15.5 15.5 15.5 15.5 15.5 15 15 15 15 15 15 14.5 14.5 14.5 14.5 14.5 14.5 14 14 14
  14 14 14 13.5 13.5 13.5 13.5 13.5 13.5 13 13 13 13.5 13.5 14 14.5 14.5 15 15.5 16 16.5 17 17.5 18
  18.5 19 19.5 20 20.5 21 21.5 22 22.5 22.5 23 23.5 24 24 24.5 25 25 25.5 26 26 26.5 26.5 27 27 27
  27 27.5 27.5 27.5 27.5 27.5 27.5 27.5 27 27 27 27 26.5 26.5 26.5 26 26 26 25.5 25.5 25 25 24.5 24
  24 23.5 23 23 22.5 90.5 131 155 169.5 178 182.5 141.5 116.5 101.5 92.5 87 83.5 81.5 80.5 79.5 123
  149 164.5 174 179.5 182.5 116.5 76.5 53 38.5 30 25 21.5 20 18.5 18 17.5 17 17 16.5 16.5 16.5 16.5
  16.5 16 16 16
  """

test "a simmer between two boils is one fire, however fast the stove falls to it" with scenarios {
  with_trial(lone_jiko(log_through(boil_simmer_boil, 10), log_through(one_days_air, 60)), () => {
    expect run_command("trial --table meals --csv")
      == printed("{meals_header}\nH1,2026-03-02 17:00,2026-03-02 20:30,210,new only,jiko")
  })
}
