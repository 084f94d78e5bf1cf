// Reads the gauges' files. Each gauge makes a delivery, or is refused.
part of update

// All that a gauge's files say now.
pub type Delivery { pub readonly name: Text, gauge: Size, pub readonly readings: Readings }

// A gauge that's refused keeps its earlier readings.
pub data RefusedGauge { name: Text, reason: Refusal }

RefusedGauge is Shown {
  fn text(self) -> LogLine { "gauge {@name} isn't updated: {@reason}" }
}

// The river's gauges, and anything else in gauges/ that looks as if it was meant to be one.
pub fn Updater.all_gauges(self, folder: io.Folder) -> Set<Text> {
  // Nothing that others put in gauges/ can stop the program.
  claim succeeds

  var names = Set.of(inputs.list_gauges(folder))
  for station in @marked.figures.river.stations {
    if station.kind is :gauge { names.add(station.name) }
  }

  names
}

spec fn is_read(valley: River, delivery: Delivery) -> Bool {
  is_gauge(valley, delivery.gauge)
    and delivery.name == valley.stations[delivery.gauge].name
    and any inputs.read_gauge(_, name, start, _) returned readings {
      name == delivery.name and start == valley.start and readings == delivery.readings
    }
}

spec fn is_answered(gauge: Text, deliveries: [Delivery], refused: [RefusedGauge]) -> Bool {
  (any delivery in deliveries { delivery.name == gauge })
    or ((any refusal in refused { refusal.name == gauge })
      and any inputs.read_gauge(_, name, _, _) failed _ { name == gauge })
}

// They're in the river's order, and no gauge has two.
pub spec fn are_in_order(deliveries: [Delivery]) -> Bool {
  every i in 0..deliveries.size {
    every j in 0..i { deliveries[j].gauge < deliveries[i].gauge }
  }
}

// Reads these gauges' files.
pub fn Updater.read_gauges(
  self,
  folder: io.Folder,
  take names: Set<Text>,
) -> (List<Delivery>, List<RefusedGauge>) {
  // Whatever is wrong in gauges/ is a refusal, and can't stop the program.
  claim succeeds

  // However many names there are, gauges/ is listed at most once.
  claim inputs.list_gauges.calls.size <= 1

  claim are_in_order(result.0)

  // A delivery is just what that gauge's own files gave, so files that are refused make none.
  claim if succeeds {
    every delivery in result.0 { is_read(@marked.figures.river, delivery) }
  }

  // Each gauge that's asked for is read, and is only refused if that fails.
  claim every station in @marked.figures.river.stations {
    if station.kind is :gauge and (old names).has(station.name) {
      is_answered(station.name, result.0, result.1)
    }
  }

  var deliveries = List<Delivery>(), refused = List<RefusedGauge>()
  for at, Station { name, kind, .. } in @marked.figures.river.stations {
    invariant every asked in old names {
      names.has(asked) or is_answered(asked, deliveries, refused)
    }

    if kind is not :gauge or not names.swap_remove(name) { continue }
    readings = inputs.read_gauge(
      folder,
      name,
      @marked.figures.river.start,
      @leeway(at),
    ) catch reason {
      refused.push(RefusedGauge { name, reason })
      continue
    }

    deliveries.push(Delivery { name, gauge: at, readings })
  }

  if names.is_empty() { return (deliveries, refused) }
  for name in inputs.list_gauges(folder) {
    if names.has(name) {
      refused.push(RefusedGauge { name, reason: :unusable("there's no such gauge in river.txt") })
    }
  }

  (deliveries, refused)
}

fn Updater.leeway(self, gauge: Size) -> Leeway {
  River { start, stations } = @marked.figures.river
  estimator = stations[gauge].estimator else return Leeway {}
  @history(gauge).leeway(estimator, start)
}
