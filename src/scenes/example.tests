// The basin in example/ and README.md, and the changes to it that several scenes make.
import server/scenarios { run_command, write_file }
import ../main { with_machine }
import ./harness {
  alder_path, birch_path, cells_of, date_of, gauge_file, once, resend_alder, wrote_all,
}

// Like any river.txt, this needs no last line break.
const example_stations = """
  gauge alder to=forks travel=2
  gauge birch to=forks travel=1
  junction forks to=lake travel=1
  reservoir lake to=mouth travel=2 capacity=500 release=100 stored=450
  junction mouth
  """

pub fn example_river(start: Int) -> Text { "start {date_of(start)}\n{example_stations}" }

// The example's river, with these settings for its gauges.
pub fn river_with(alder: Str, birch: Str = "", start: Int = 0) -> Text {
  example_river(start)
    .replace("alder to", "alder {alder} to")
    .replace("birch to", "birch {birch} to")
}

pub const example_alder: List<Int> = [70, 72, 68, 65, 61, 60, 64, 90, 180, 260, 210, 140, 100, 85]
pub const example_birch: List<Int> = [30, 31, 29, 28, 28, 27, 33, 55, 95, 110, 80, 55, 42, 36]

// The scene begins with the example up to date.
pub fn with_example(scene: fn()) {
  with_machine(() => {
    write_file("basin/river.txt", example_river(0))
    write_file(alder_path, gauge_file(example_alder))
    write_file(birch_path, gauge_file(example_birch))
    expect run_command(once).exit_code == 0
    scene()
  })
}

// The flow of 2024-03-03 was 68.
pub const example_corrected: List<Int> = [
  70, 72, 98, 65, 61, 60, 64, 90, 180, 260, 210, 140, 100, 85,
]

pub const example_report = """
  New readings at alder
    alder: flow changed on 2024-03-03 (1 day, net +30)
    forks: flow changed on 2024-03-05 (1 day, net +30)
    lake: flow changed on 2024-03-13 (1 day, net +30)
    lake: storage differed on 2024-03-06 to 2024-03-12, and rejoined on 2024-03-13
    mouth: flow changed on 2024-03-15 (1 day, net +30)

  """

// The flow of 2024-03-10 was 260.
pub const lower_peak: List<Int> = [70, 72, 68, 65, 61, 60, 64, 90, 180, 200, 210, 140, 100, 85]
pub const lower_peak_report = """
  New readings at alder
    alder: flow changed on 2024-03-10 (1 day, net -60)
    forks: flow changed on 2024-03-12 (1 day, net -60)
    lake: flow changed on 2024-03-13 (1 day, net -60)
    mouth: flow changed on 2024-03-15 (1 day, net -60)

  """

pub const second_week_added = """
  New readings at alder
    alder: added 2024-03-08 to 2024-03-14
    forks: added 2024-03-10 to 2024-03-15
    lake: added 2024-03-11 to 2024-03-16
    mouth: added 2024-03-13 to 2024-03-18

  """

pub const second_week_withdrawn = second_week_added.replace("added", "withdrew")

pub const alder_settings = "usual=80 hold=2 codes=-999,Ice"

// Three days are left out, each in another way.
pub const icy_alder = "70,72,68,,-999,_,64,90,180,260,210,140,100,85"

// The scene begins with the example up to date, and alder missing 2024-03-04 to 2024-03-06.
pub fn with_missing_days(scene: fn()) {
  with_machine(() => {
    write_file("basin/river.txt", river_with(alder_settings))
    write_file(birch_path, gauge_file(example_birch))
    expect resend_alder(cells_of(icy_alder)) == """
      New readings at alder
        alder: added 2024-03-01 to 2024-03-14
        alder: flow is now estimated on 2024-03-04 to 2024-03-06
        forks: no change on the days that are known
        lake and below: not reached
      New readings at birch
        birch: added 2024-03-01 to 2024-03-14
        forks: added 2024-03-02 to 2024-03-15
        forks: flow is now estimated on 2024-03-06 to 2024-03-08
        lake: added 2024-03-03 to 2024-03-16
        lake: flow is now estimated on 2024-03-07 to 2024-03-13
        lake: storage is now estimated on 2024-03-07 to 2024-03-12
        mouth: added 2024-03-05 to 2024-03-18
        mouth: flow is now estimated on 2024-03-09 to 2024-03-15
      {wrote_all}
      """
    scene()
  })
}
