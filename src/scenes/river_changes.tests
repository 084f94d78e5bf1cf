// A change to river.txt is recalculated without a report, or refused as a whole.
import server/scenarios { CommandResult, run_command, write_file }
import ./harness { HighByte, alder_path, deliver, gauge_file, no_readings, once, station }
import ./small_valley { alder_corrected, alder_report, valley, with_valley, with_watched_valley }

test "a change to the river is recalculated, and isn't a correction" with scenarios {
  with_valley(() => {
    _ = run_command(once)
    write_file("basin/river.txt", valley.replace("capacity=20", "capacity=30"))
    expect run_command(once) == CommandResult { stdout: "Wrote lake, mouth.\n" }
    expect station("mouth") == gauge_file([0, 5, 5, 5, 5, 5, 11])
  })
}

test "the watcher picks up a gauge that's added to the river" with scenarios {
  with_watched_valley(process => {
    _ = deliver(process, "basin/river.txt", "gauge cedar to=mouth travel=0\n{valley}")
    expect station("mouth") == no_readings
    _ = deliver(process, "basin/gauges/cedar/2024.csv", gauge_file([100, 100]))
    expect station("mouth") == gauge_file([100, 105])
  })
}

test "a name that isn't UTF-8 is refused, though a comment needn't be" with scenarios {
  with_valley(() => {
    latin_1: List<u8> = ['R', 'h', 0xf4, 'n', 'e']
    write_file("basin/river.txt", valley.bytes.replace("mouth", latin_1))
    expect run_command(once) == CommandResult {
      exit_code: 2,
      stderr: "downstream: in river.txt, line 6: the name isn't in UTF-8\n",
    }

    write_file("basin/river.txt", concat([valley, " # ", latin_1]))
    expect run_command(once).exit_code == 0
  })
}

type NamePart = letter | accented | stray_byte(HighByte) | long(Length)

type Length = Int where 240 <= it <= 255
type NameParts = List<NamePart> where 1 <= it.size <= 4

test "any name is refused, or is exactly that of the station's file" (parts: NameParts)
    with scenarios {
  var name = List<u8>()
  for part in parts {
    match part {
      :letter => name.push('x')
      :accented => name.extend("ô")
      :stray_byte(byte) => name.push(byte)
      :long(length) => name.extend("x".repeat(length))
    }
  }

  with_valley(() => {
    write_file("basin/river.txt", valley.bytes.replace("mouth", name))
    if run_command(once).exit_code == 2 {
      // Linux allows 255 bytes in a file's name.
      expect parts.any(part => part is :stray_byte(_)) or name.size + ".csv".size > 255
      expect station("alder") is none
    } else {
      expect name.utf8() is some(text) and station(text) == gauge_file([0, 5, 5, 5, 9, 11, 11])
    }
  })
}

test "the watcher keeps its river if a name is too long for a file" with scenarios {
  with_watched_valley(process => {
    expect deliver(process, "basin/river.txt", valley.replace("mouth", "m".repeat(252))) == ""
    expect process.stderr()
      == "the river stays as it was: in river.txt, line 6: the name is over 251 bytes long\n"
    expect deliver(process, alder_path, gauge_file(alder_corrected)).starts_with(alder_report)
  })
}
