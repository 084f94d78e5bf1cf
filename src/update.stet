// Brings a basin's station files up to date with its gauge files.
import io
import ./basin { Basin }
import ./inputs
import ./reservoir { Volume }
import ./river { River }
import ./station_file

// Calculates every station, and returns false if a gauge's files were refused.
pub fn run(folder: io.Folder, valley: River) -> Bool {
  var readings = List<List<Volume>>()
  for station in valley.stations {
    readings.push(
      if station.kind is not :gauge {
        []
      } else {
        inputs.read_gauge(folder, station.name, valley.start) catch refusal {
          Log.line("gauge {station.name} is refused: {refusal}")
          return false
        }
      }
    )
  }

  calculated = Basin.calculate(valley, readings)
  folder.make_folders("stations")
  var rewritten = List<Text>()
  for at, station in valley.stations {
    text = station_file.format(valley, at, calculated.records[at])
    if save_if_different(folder, "stations/{station.name}.csv", text) {
      rewritten.push(station.name)
    }
  }

  Console.print(summary(rewritten))
  true
}

fn save_if_different(folder: io.Folder, path: Str, text: Str) -> Bool {
  if folder.exists(path) and folder.read(path) == text.bytes { return false }
  folder.save(path, text)
  true
}

fn summary(rewritten: [Text]) -> Text {
  if rewritten.is_empty() { "No station file changed." } else { "Wrote {rewritten.join(", ")}." }
}
