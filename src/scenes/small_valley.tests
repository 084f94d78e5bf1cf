// A small river whose figures are easy to work out by hand, and a correction to it.
import server/scenarios { HostProcess, write_file }
import ../main { with_machine }
import ./harness { gauge_file, start_watching, station }

pub const valley = """
  start 2024-03-01
  gauge     alder to=forks travel=1
  gauge     birch to=forks travel=0
  junction  forks to=lake  travel=0
  reservoir lake  to=mouth travel=1 capacity=20 release=5 stored=10
  junction  mouth
  """

pub fn write_valley(folder: Str) {
  write_file("{folder}/river.txt", valley)
  write_file("{folder}/gauges/alder/2024.csv", gauge_file([10, 10, 10, 10, 10, 10]))
  write_file("{folder}/gauges/birch/2024.csv", gauge_file([1, 1, 1, 1, 1, 1]))
}

// The scene begins with the valley's inputs, and the program not yet run.
pub fn with_valley(scene: fn()) {
  with_machine(() => {
    write_valley("basin")
    scene()
  })
}

// The scene is given a watcher that has brought the valley up to date.
pub fn with_watched_valley(scene: fn(HostProcess)) {
  with_valley(() => {
    process = start_watching()
    expect station("mouth") == gauge_file([0, 5, 5, 5, 9, 11, 11])
    scene(process)
  })
}

// The flow of 2024-03-03 was 10.
pub const alder_corrected = [10, 10, 7, 10, 10, 10]
pub const alder_report = """
  New readings at alder
    alder: flow changed on 2024-03-03 (1 day, net -3)
    forks: flow changed on 2024-03-04 (1 day, net -3)
    lake: flow changed on 2024-03-04 (1 day, net -3)
    mouth: flow changed on 2024-03-05 (1 day, net -3)

  """
