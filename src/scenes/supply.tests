// A town draws its supply from a reservoir, which is published, corrected and marked.
import server/scenarios { CommandResult, run_command, write_file }
import ../main { with_machine }
import ./example {
  example_alder, example_birch, example_corrected, example_river, river_with, with_example,
}
import ./harness {
  alder_accepted, alder_path, birch_path, cells_of, deliver, gauge_file, log, no_readings, once,
  own_files, resend_alder, start_watching, station, watcher_or_none, written_files, wrote_all,
  wrote_below_alder,
}

fn supplying(river: Str, supply: Int) -> Text {
  river.replace("stored=450", "stored=450 supply={supply}")
}

fn lake_has(rows: [Str]) -> Bool {
  station("lake") is some(text) and rows.all(row => text.lines().has(row))
}

// The scene begins with the example up to date, and a town that draws 25 a day from its lake.
fn with_town(scene: fn()) {
  with_machine(() => {
    write_file("basin/river.txt", supplying(example_river(0), 25))
    write_file(birch_path, gauge_file(example_birch))
    expect resend_alder(example_alder) == """
      New readings at alder
        alder: added 2024-03-01 to 2024-03-14
        forks: no change on the days that are known
        lake and below: not reached
      New readings at birch
        birch: added 2024-03-01 to 2024-03-14
        forks: added 2024-03-02 to 2024-03-15
        lake: added 2024-03-03 to 2024-03-16
        mouth: added 2024-03-05 to 2024-03-18
      {wrote_all}
      """
    scene()
  })
}

test "a reservoir's file says what its town drew" with scenarios {
  with_town(() => {
    expect lake_has([
      "date,flow,stored,supplied",
      "2024-03-01,100,325,25",
      "2024-03-07,96,0,25",
      "2024-03-14,180,500,25",
    ])
    expect station("mouth")?.starts_with(gauge_file([0, 0, 100, 100])) == true
  })
}

test "corrections pass through a reservoir that supplies a town" with scenarios {
  with_town(() => {
    expect resend_alder(example_corrected) == """
      New readings at alder
        alder: flow changed on 2024-03-03 (1 day, net +30)
        forks: flow changed on 2024-03-05 (1 day, net +30)
        lake: flow changed on 2024-03-07 to 2024-03-08 (2 days, net +30)
        lake: storage differed on 2024-03-06 to 2024-03-07, and rejoined on 2024-03-08
        mouth: flow changed on 2024-03-09 to 2024-03-10 (2 days, net +30)
      {wrote_below_alder}
      """
    expect resend_alder(example_corrected[..7] + [130] + example_corrected[8..]) == """
      New readings at alder
        alder: flow changed on 2024-03-08 (1 day, net +40)
        forks: flow changed on 2024-03-10 (1 day, net +40)
        lake: flow changed on 2024-03-14 (1 day, net +40)
        lake: storage differed on 2024-03-11 to 2024-03-13, and rejoined on 2024-03-14
        mouth: flow changed on 2024-03-16 (1 day, net +40)
      {wrote_below_alder}
      """
  })
}

test "the watcher publishes and logs a correction that only the town feels" with scenarios {
  with_example(() => {
    write_file("basin/river.txt", supplying(example_river(0), 1000))
    process = start_watching()
    expect deliver(process, alder_path, gauge_file(example_corrected))
      .ends_with("  mouth and below: not reached\nWrote alder, forks, lake.\n")
    expect log().contains("  lake: supply changed on 2024-03-06 (1 day, net +30)\n")
    expect lake_has(["2024-03-06,0,0,126"])
  })
}

test "adding, changing or removing a supply rewrites what differs, and isn't logged"
    with scenarios {
  with_example(() => {
    before = own_files()
    watcher = watcher_or_none()
    for (river, printed, first_row) in [
      (supplying(example_river(0), 25), "Wrote lake, mouth.\n", "2024-03-01,100,325,25"),
      (supplying(example_river(0), 0), "Wrote lake, mouth.\n", "2024-03-01,100,350,0"),
      (example_river(0), "Wrote lake.\n", "2024-03-01,100,350"),
    ] {
      if watcher is some(process) {
        expect deliver(process, "basin/river.txt", river) == printed
      } else {
        write_file("basin/river.txt", river)
        expect run_command(once) == CommandResult { stdout: printed }
      }

      expect lake_has([first_row])
    }

    expect own_files() == before
  })
}

test "a supply that's wrong or out of place makes river.txt unusable" with scenarios {
  with_town(() => {
    before = own_files()
    (river, problem) = each(
      (supplying(example_river(0), -25), "5: the supply isn't a whole number from 0 to 2^63-1"),
      (
        example_river(0).replace("forks to", "forks supply=25 to"),
        "4: the setting supply doesn't belong here",
      ),
    )
    write_file("basin/river.txt", river)
    expect run_command(once)
      == CommandResult { exit_code: 2, stderr: "downstream: in river.txt, line {problem}\n" }
    expect own_files() == before
  })
}

test "what a town drew comes before the marks" with scenarios {
  with_machine(() => {
    write_file("basin/river.txt", supplying(river_with("usual=80"), 25))
    write_file(birch_path, gauge_file(example_birch))
    expect resend_alder(cells_of("70,72,68,65,61,60,64,90,,260,210,140,100,85")) == """
      New readings at alder
        alder: added 2024-03-01 to 2024-03-14
        alder: flow is now estimated on 2024-03-09
        forks: no change on the days that are known
        lake and below: not reached
      New readings at birch
        birch: added 2024-03-01 to 2024-03-14
        forks: added 2024-03-02 to 2024-03-15
        forks: flow is now estimated on 2024-03-11
        lake: added 2024-03-03 to 2024-03-16
        lake: flow is now estimated on 2024-03-12 to 2024-03-16
        lake: storage is now estimated on 2024-03-12 to 2024-03-16
        mouth: added 2024-03-05 to 2024-03-18
        mouth: flow is now estimated on 2024-03-14 to 2024-03-18
      {wrote_all}
      """
    expect lake_has(["date,flow,stored,supplied,estimated", "2024-03-12,100,125,25,both"])
  })
}

test "a town's water is marked where it rests on a missing day, and until that's filled"
    with scenarios {
  with_machine(() => {
    // The dam holds even a flood back for a day, so the town takes all that gets to the lake.
    write_file(
      "basin/river.txt",
      """
        start 2024-03-01
        gauge     birch
        gauge     alder to=dam  travel=0 usual=4
        reservoir dam   to=lake travel=0 capacity={Int.max_value()} release=10 stored=0
        reservoir lake  capacity=50 release=5 stored=0 supply=25
        """,
    )
    write_file(birch_path, no_readings)
    expect resend_alder(cells_of(",10")).contains("  lake: supply is now estimated on 2024-03-01\n")
    expect lake_has(["2024-03-01,0,0,4,supplied", "2024-03-02,0,0,10,"])
    expect resend_alder(cells_of("4,10"))
      .ends_with("  lake: supply is no longer estimated on 2024-03-01\nWrote alder, dam, lake.\n")
    expect lake_has(["2024-03-01,0,0,4,"])
  })
}

test "a town's supply is corrected and marked, until unlogged reports are damaged" with scenarios {
  with_machine(() => {
    write_file(
      "basin/river.txt",
      """
        start 2024-03-01
        gauge alder to=lake travel=0 usual=4
        reservoir lake to=mouth travel=1 capacity=20 release=5 stored=0 supply=10
        junction mouth

        """,
    )
    write_file(alder_accepted, gauge_file([4, 4, 4, 4, 4]))
    expect resend_alder(cells_of("9,4,4,,4")) == """
      New readings at alder
        alder: flow changed on 2024-03-01 (1 day, net +5)
        alder: flow is now estimated on 2024-03-04
        lake: supply changed on 2024-03-01 (1 day, net +5)
        lake: flow is now estimated on 2024-03-04 to 2024-03-05
        lake: storage is now estimated on 2024-03-04 to 2024-03-05
        lake: supply is now estimated on 2024-03-04 to 2024-03-05
        mouth: flow is now estimated on 2024-03-05 to 2024-03-06
      Wrote alder, lake, mouth.

      """

    write_file("basin/accepted/unlogged.json", "rubbish\n")
    write_file(alder_path, gauge_file([4, 4, 4, 4, 4]))
    before = written_files()
    run = run_command(once)
    expect run.exit_code == 2 and run.stdout == "" and run.stderr.contains("unlogged.json")
    expect written_files() == before
  })
}
