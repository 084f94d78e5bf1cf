import ./model { Plan }
import ./river_file

fn valley_with(alder: List<Volume>, birch: List<Volume>) -> Basin {
  valley = river_file.parse("""
    start 2024-01-01
    gauge     alder to=forks travel=2
    gauge     birch to=forks travel=1
    junction  forks to=lake  travel=0
    reservoir lake  to=mouth travel=1 capacity=20 release=5 stored=10
    junction  mouth
    """)
  Basin.calculate(valley, [alder, birch, [], [], []])
}

fn Basin.flows(self, station: Size) -> List<i128> { @records[station].map(day => i128(day.flow)) }

test "water is delayed by each reach, added up at a junction and held in a reservoir" {
  basin = valley_with([10, 20, 30], [1, 2, 3, 4, 5, 6])
  expect basin.flows(2) == [0, 1, 12, 23, 34]
  expect basin.flows(3) == [5, 5, 5, 11, 34]
  expect basin.records[3].map(day => day.stored) == [5, 1, 8, 20, 20]
  expect basin.flows(4) == [0, 5, 5, 5, 11, 34]
}

test "the largest readings are added up exactly" {
  most = Int.max_value()
  expect valley_with([most], [most, most]).flows(2) == [0, i128(most), i128(most) * 2]
}

test "figures stop at the end of the calendar" {
  valley = river_file.parse("start 9999-12-29\ngauge a to=b travel=1000000000000\njunction b")
  expect Basin.calculate(valley, [[7], []]).flows(1) == [0, 0, 0]
}

test "a complete recalculation matches the model" (plan: Plan) {
  valley = model.river_of(plan)
  readings = model.readings_of(plan)
  expect Basin.calculate(valley, readings).records == model.play(valley, readings)
}
