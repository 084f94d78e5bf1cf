// These tests run the real main on a simulated machine.
import server/scenarios { CommandResult, check_concurrent, read_file, run_command, write_file }

const valley = """
  start 2024-01-01
  gauge     alder to=forks travel=1
  gauge     birch to=forks travel=0
  junction  forks to=lake  travel=0
  reservoir lake  to=mouth travel=1 capacity=20 release=5 stored=10
  junction  mouth
  """

const once = "basin"
const alder_path = "basin/gauges/alder/2024.csv"
const birch_path = "basin/gauges/birch/2024.csv"

// A file with these values for the first days of 2024.
fn january(flows: [Int]) -> Text {
  var text = "date,flow\n"
  for day, flow in flows { text.add("2024-01-{(day + 1).zero_pad(2)},{flow}\n") }
  text
}

fn with_basin(scene: fn()) {
  alder = january([10, 10, 10, 10, 10, 10])
  birch = january([1, 1, 1, 1, 1, 1])
  scenarios.run(
    main,
    autostart: false,
    files: [("basin/river.txt", valley), (alder_path, alder), (birch_path, birch)],
    scene,
  )
}

fn station(name: Str) -> Text? { read_file("basin/stations/{name}.csv") }

test "a first run writes a file for each station" with scenarios {
  with_basin(() => {
    expect run_command(once).exit_code == 0
    expect station("alder") == january([10, 10, 10, 10, 10, 10])
    expect station("forks") == january([1, 11, 11, 11, 11, 11])
    expect station("mouth") == january([0, 5, 5, 5, 9, 11, 11])
    expect station("lake") == """
      date,flow,stored
      2024-01-01,5,6
      2024-01-02,5,12
      2024-01-03,5,18
      2024-01-04,9,20
      2024-01-05,11,20
      2024-01-06,11,20

      """
  })
}

test "a file that's resent with the same values causes no writing" with scenarios {
  with_basin(() => {
    _ = run_command(once)
    write_file(birch_path, january([1, 1, 1, 1, 1, 1]).replace(",1\n", ",\"01\"\r\n"))
    writes = scenarios.count_writes_containing("")
    expect run_command(once) == CommandResult { stdout: "No station file changed.\n" }
    expect scenarios.count_writes_containing("") == writes
  })
}

test "a station file that was edited or removed is restored" with scenarios {
  with_basin(() => {
    _ = run_command(once)
    write_file("basin/stations/alder.csv", january([3]))
    scenarios.remove_file("basin/stations/forks.csv")
    expect run_command(once) == CommandResult { stdout: "Wrote alder, forks.\n" }
    expect station("forks") == january([1, 11, 11, 11, 11, 11])
  })
}

test "hidden and temporary files aren't readings" with scenarios {
  with_basin(() => {
    write_file("basin/gauges/alder/{each(".2024.csv", "2024.csv.part", "2024.csv~")}", "rubbish")
    expect run_command(once).exit_code == 0
  })
}

test "it can't start without a folder and a river" with scenarios {
  with_basin(() => {
    expect run_command("nowhere").exit_code == 2
    write_file("basin/river.txt", "start 2024-01-01\ngauge a to=b travel=1")
    expect run_command(once) == CommandResult {
      exit_code: 2,
      stderr: "downstream: in river.txt, line 2: there's no station b\n",
    }
  })
}

test "two runs at once act as if one ran after the other" with scenarios {
  with_basin(() => check_concurrent(once, once, busy: ["another copy is using"]))
}
