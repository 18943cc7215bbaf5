// Which heat is a fire, and which is the weather.
import server/scenarios { CommandResult, run_command, write_file }
import ../kitchen { Kitchen }
import ./trials {
  episodes_header, hot_warning, idle_except, log_of, log_through, log_with, lone_jiko, mild_outdoor,
  printed, saturday, trial_of, weekend, with_trial,
}

// No simulated fire takes its stove more than 120 °C above the air.
test "a higher margin leaves out the fires that don't reach it" with scenarios {
  with_trial(weekend(), () => {
    expect run_command("trial --table episodes --margin 130") == CommandResult {
      stdout: "household  stove  lit  ended  minutes  peak  refueled  note\n",
      stderr: hot_warning("jiko.csv", "3 unused days", "2026-03-07")
        + hot_warning("hearth.csv", "2 unused days", "2026-03-07"),
    }

    expect run_command("trial --margin 4").exit_code == 2
  })
}

test "an idle stove that reads four times the outdoor swing is unused" with scenarios {
  idle = Kitchen { gain: 4.0, sky: :broken, outdoor_interval: 60 }
  with_trial(weekend(), () => {
    write_file("trial/outdoor.csv", log_of(idle.outdoor(), saturday))
    write_file("trial/hearth.csv", log_of(idle.stove(), saturday))
    row = run_command("trial --table stoves").stdout.lines()[2].words().list().join(" ")
    expect row == "Akinyi hearth old 0 0 0 0 0 3 0 -"
  })
}

const half_hourly_air = """
  15 14.6 14.3 14.1 13.9 13.7 13.6 13.5 13.4 13.3 13.3 13.2 13.2 13.1 13.3 13.9 14.8 15.9 17.1
  18.5 19.9 21.3 21.7 22.7 24.1 25.2 26.2 26.9 27.4 26.4 26.1 24.6 24.6 24.2 23.6 22.1 20.9 19.7
  18.5 17.5 16.7 16 15.4 15 14.6 14.3 14.1 13.9 13.7 13.6 13.5 13.4 13.3 13.3 13.2 13.2 13.1 13.1
  13.1 13.1 13.1 13.1 13.1 13.2 14.2 15.4 16.7 18.2 19.6 21.1 22.5 23.8 24.9 26 26.8 27.4 27.8 28
  27.9 27.6 27 26.2 25.2 24 22.4 20.7 19.3 18.2 17.2 16.5 15.8 15.3 14.9 14.6 14.3 14 13.8
  """

const idle_tin = """
  27.8 26 24.2 22.4 21.4 20.6 19.8 19.4 18 18.2 17.4 17.4 17.2 17 17.6 21.2 27 33.8 41 49.2 57.6
  65.6 68 74 83 89.4 94.8 99 102.2 96.8 94.2 85.6 85.2 83.2 79.8 71 63.6 56.4 49.2 43.4 38.4 33.8
  30.4 27.6 25.2 23.6 22.8 21.2 20.2 19.8 19 18.6 18.2 18 17.6 17.2 17 17 16.8 17 16.4 16.6 16.2
  17.2 23.6 30.2 38.2 47.6 56 65 72.6 80.6 87.8 94 98.8 102 104.4 106.2 105.6 103.2 100 94.8 89.4
  81.8 72 62.2 54 47.4 40.8 36.6 33.2 30.2 27 25.8 24.2 22 21.2
  """

test "a stove that follows the air by night and day is idle, however hot it gets" with scenarios {
  with_trial(lone_jiko(log_through(idle_tin, 30), log_through(half_hourly_air, 30)), () => {
    result = run_command("trial --table days --csv")
    expect result.exit_code == 0
    expect result.stdout == """
      household,stove,date,status,observed,minutes
      H1,jiko,2026-03-02,unused,1440,0
      H1,jiko,2026-03-03,unused,1440,0

      """
    expect result.stderr == hot_warning("jiko.csv", "2 unused days", "2026-03-02")
  })
}

const hourly_air = """
  15 14.3 13.9 13.6 13.4 13.3 13.2 13.3 14.8 17.1 19.9 21.7 24.1 26.2 27.4 26.1 24.6 23.6 20.9
  18.5 16.7 15.4 14.6 14.1 13.7 13.5 13.3 13.2 13.1 13.1 13.1 13.1 14.2 16.7 19.6 22.5 24.9 26.8
  27.8 27.9 27 25.2 22.4 19.3 17.2 15.8 14.9 14.3 13.8 13.6 13.4 13.3 13.2 13.1 13.1 13.3 14.7
  16.1 16.5 20.4 23.5 25.8 27.2 23.7 21.2 19.2 17.5 16.1 15 14.4 13.9 13.6 13.4
  """

const beans_in_the_sun = """
  14.9 14.7 14.2 14.1 13.8 13.7 13.6 13.5 13.5 13.3 13.2 13.1 13.2 13 14.5 17.5 21.1 24.6 28.6
  32.2 35.7 54.6 62.5 77 88.6 96.8 102.4 106.3 108.9 102.2 104.9 83.5 76.2 66.8 57.4 45.1 39.1
  32.6 27.8 24.2 21.9 20.1 18.7 17.4 16.6 15.7 15.4 14.7 14.4 14.1 13.8 13.7 13.7 13.6 13.3 13.2
  13.3 13.3 13.2 13 13.2 13.1 13.5 14.2 19.4 23.9 28.1 31.9 35.3 54.3 69.3 81.3 90.6 97.9 103.1
  107 109.3 110.7 110.8 94.8 81.1 69.4 59.4 50.2 40.5 33.3 28.5 25.1 22.6 20.5 18.9 17.8 16.9 16.1
  15.3 14.8 14.7
  """

test "a heavy stove that simmers through the hottest hours is cooking" with scenarios {
  two_days = hourly_air.words().list()[..49].join(" ")
  with_trial(lone_jiko(log_through(beans_in_the_sun, 30), log_through(two_days, 60)), () => {
    expect run_command("trial --table episodes --csv") == printed("""
      household,stove,lit,ended,minutes,peak,refueled,note
      H1,jiko,2026-03-02 10:00,2026-03-02 15:00,300,109,,
      H1,jiko,2026-03-03 10:00,2026-03-03 15:00,300,111,,
      """)
  })
}

const dawn_to_night = """
  14.9 14.7 14.2 14.1 13.8 13.7 13.6 13.5 13.5 13.3 13.2 13.1 13.2 28.6 41 51 59.2 65.8 71.7 76.4
  80.5 84.1 85.9 88.4 90.5 92.6 94 95.2 96 95.5 95.4 93.9 94.1 94 93.2 91.8 90.8 89.4 88.5 87.3
  86.6 85.9 85.5 69.3 57 47.2 39.8 33.7 29.2 25.7 22.8 20.7 19.1 17.8 16.6 15.8 15.3 14.8 14.4 14
  13.9 29.2 41.3 50.7 58.9 65.6 71.5 76.3 80.2 83.9 86.9 89.5 91.5 93.4 94.7 95.9 96.5 97 97 97.1
  96.6 95.9 95 93.7 92.2 90.7 89.3 88.2 87.3 86.4 85.7 69.7 57.3 47.6 39.8 33.9 29.5 25.8 23 20.8
  19.2 17.6 16.7 15.8 15.3 14.9 14.5 14.2 13.9 29.2 41.5 51.2 59.3 66 70.6 74.1 77.1 81.4 84.9
  87.6 90.1 92.3 93.8 95.1 95.9 94.3 93 91.9 90.8 89.9 89 88 87.3 86.7 86.1 85.3 85.1 84.7 84.2
  68.6 56.2 46.7 39.2 33.5 29
  """

test "a heavy stove that burns from dawn to night is used" with scenarios {
  with_trial(lone_jiko(log_through(dawn_to_night, 30), log_through(hourly_air, 60)), () => {
    expect run_command("trial --table days --csv") == printed("""
      household,stove,date,status,observed,minutes
      H1,jiko,2026-03-02,used,1440,900
      H1,jiko,2026-03-03,used,1440,900
      H1,jiko,2026-03-04,used,1440,900
      """)
  })
}

// It gains 1.3 °C every five minutes from 06:00 to 10:20, and then has a half-life of three hours.
fn brick_log(interval: Int) -> Text {
  var celsius = List<Text>()
  for minute in 0..=1440 by interval {
    reading = if minute < 360 {
      20.0 + [0.0, 0.1, 0.2, 0.1][minute / 30 % 4]
    } else {
      20.0 + 0.26 * F64(min(minute, 620) - 360) * F64(0.5).pow(F64(max(minute - 620, 0)) / 180.0)
    }

    celsius.push(reading.to_fixed(1))
  }

  log_through(celsius.join(" "), interval)
}

const still_air = "20 20.1 20.2 20.1 20 20.1 20.2 20.1 20"

test "a slow fire is found whether it's logged every five minutes or every ten" with scenarios {
  with_trial(lone_jiko(brick_log(each(5, 10)), log_through(still_air, 180)), () => {
    expect run_command("trial --table episodes --csv") == printed("""
      household,stove,lit,ended,minutes,peak,refueled,note
      H1,jiko,2026-03-02 06:00,2026-03-02 10:20,260,88,,
      """)
  })
}

test "fuel after 20 minutes of tail is a refueling, and after 30 a new lighting" with scenarios {
  breakfast = "20 120 120 120 70 45 120 120 70 45 32.5 26 23 21.5 21 20.5 20 20.5"
  lunch = "20 120 120 120 70 45 32.5 120 120 70 45 32.5 26 23 21.5 21 20.5"
  log = log_through("{breakfast} {lunch}", 10, from: 360)
  with_trial(lone_jiko(log, mild_outdoor(1)), () => {
    expect run_command("trial --table episodes --csv") == printed("""
      {episodes_header}
      H1,jiko,2026-03-02 06:00,2026-03-02 07:10,70,120,06:50,
      H1,jiko,2026-03-02 09:00,2026-03-02 09:30,30,120,,
      H1,jiko,2026-03-02 10:00,2026-03-02 10:20,20,120,,
      """)
  })
}

test "a lower margin finds a fire that reaches it, and not one that falls short" with scenarios {
  trial = trial_of(mild_outdoor(1), [
    ("H1,jiko,new,H1.csv", log_with(idle_except(1, [(1110, "40 40 25 21.25")]))),
    ("H2,jiko,new,H2.csv", log_with(idle_except(1, [(1110, "34 34 23.5")]))),
  ])
  with_trial(trial, () => {
    expect run_command("trial --table episodes --csv --margin 15")
      == printed("{episodes_header}\nH1,jiko,2026-03-02 18:00,2026-03-02 19:00,60,40,,")
  })
}
