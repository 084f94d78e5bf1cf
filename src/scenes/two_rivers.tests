// One folder goes through several updates in a row, with files as agencies really send them.
import server/scenarios { CommandResult, run_command, write_file }
import ../main { with_machine }
import ./harness { birch_path, date_of, gauge_file, once, station }

fn two_rivers(start: Int) -> Text {
  lines = [
    "# Two rivers",
    "start {date_of(start)}",
    "gauge alder to=forks travel=1",
    "gauge birch to=forks travel=0",
    "junction forks to=lake travel=0",
    "reservoir lake to=mouth travel=1 capacity=20 release=5 stored=10",
    "junction mouth",
    "gauge cedar  # It has its own mouth.",
  ]
  lines.join("\r\n") + "\r\n"
}

// Alder's file for March, in an agency's own layout. It overlaps February's on the 1st.
fn march_file(flows: [Int]) -> Text {
  var text = "Flow,remarks,Date\r\n"
  for day, flow in reverse flows { text.add("{flow},\"rain, then sun\",{date_of(day)}\r\n") }

  text
}

test "two rivers in one folder are corrected, refused, moved and restored in turn" with scenarios {
  (february, march) = ("basin/gauges/alder/feb.csv", "basin/gauges/alder/mar.csv")
  cedar_path = "basin/gauges/cedar/2024.csv"
  wrote_both_rivers = "Wrote alder, birch, forks, lake, mouth, cedar.\n"
  with_machine(() => {
    write_file("basin/river.txt", two_rivers(-3))
    write_file(february, gauge_file([10, 10, 10, 10], from: -3))
    write_file(march, march_file([10, 10, 10]))
    write_file(birch_path, gauge_file([1, 1, 1, 1, 1, 1], from: -3))
    write_file("{birch_path}.part", "date,fl")
    write_file(cedar_path, gauge_file([3, 4, 5, 6, 7], from: -3))
    expect run_command(once) == CommandResult {
      stdout: """
        New readings at alder
          alder: added 2024-02-27 to 2024-03-03
          forks: no change on the days that are known
          lake and below: not reached
        New readings at birch
          birch: added 2024-02-27 to 2024-03-03
          forks: added 2024-02-27 to 2024-03-03
          lake: added 2024-02-27 to 2024-03-03
          mouth: added 2024-02-28 to 2024-03-04
        New readings at cedar
          cedar: added 2024-02-27 to 2024-03-02
        {wrote_both_rivers}
        """,
    }

    // These cancel out at the forks.
    write_file(february, gauge_file([10, 10, 7, 10], from: -3))
    write_file(birch_path, gauge_file([1, 1, 1, 4, 1, 1], from: -3))
    expect run_command(once) == CommandResult {
      stdout: """
        New readings at alder
          alder: flow changed on 2024-02-29 (1 day, net -3)
          forks: flow changed on 2024-03-01 (1 day, net -3)
          lake: flow changed on 2024-03-01 (1 day, net -3)
          mouth: flow changed on 2024-03-02 (1 day, net -3)
        New readings at birch
          birch: flow changed on 2024-03-01 (1 day, net +3)
          forks: flow changed on 2024-03-01 (1 day, net +3)
          lake: flow changed on 2024-03-01 (1 day, net +3)
          mouth: flow changed on 2024-03-02 (1 day, net +3)
        Wrote alder, birch.

        """,
    }

    // Alder's two files now disagree, which doesn't hold cedar up.
    write_file(march, march_file([12, 30, 10]))
    write_file(cedar_path, gauge_file([5, 2, 5, 6, 7], from: -3))
    contradicted = run_command(once)
    expect contradicted.exit_code == 1 and contradicted.stderr.contains("mar.csv")
    expect contradicted.stdout == """
      New readings at cedar
        cedar: flow changed on 2024-02-27 to 2024-02-28 (2 days, net 0)
      Wrote cedar.

      """

    // A correction before the start waits for the start to move back.
    write_file("basin/river.txt", two_rivers(0))
    write_file(february, gauge_file([7, 13, 7, 10], from: -3))
    write_file(march, march_file([10, 10, 10]))
    expect run_command(once) == CommandResult { stdout: wrote_both_rivers }
    write_file("basin/river.txt", two_rivers(-3))
    expect run_command(once) == CommandResult {
      stdout: """
        New readings at alder
          alder: flow changed on 2024-02-27 to 2024-02-28 (2 days, net 0)
          forks: flow changed on 2024-02-28 to 2024-02-29 (2 days, net 0)
          lake: storage differed on 2024-02-28, and rejoined on 2024-02-29
          mouth and below: not reached
        {wrote_both_rivers}
        """,
    }

    // An edited file is restored, even as a misspelled gauge is refused.
    forks = station("forks")
    write_file("basin/stations/forks.csv", gauge_file([99], from: -3))
    write_file("basin/gauges/aldre/2024.csv", gauge_file([1], from: -3))
    misspelled = run_command(once)
    expect misspelled.exit_code == 1 and misspelled.stderr.contains("aldre")
    expect misspelled.stdout == "Wrote forks.\n" and station("forks") == forks
  })
}
