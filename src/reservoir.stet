// What a reservoir does with one day's water.

// An amount of water that comes from a file, in whole units.
pub type Volume = Int where it >= 0

// A day's flow past a station. It's wide enough for the largest readings of any number of gauges.
pub type Flow = i128 where it >= 0

// A station's figures for one day: what it let out, what it held when the day ended, and what its
// town drew.
pub data Figures { flow: Flow, stored: Volume = 0, supplied: Volume = 0 }

// `supply` is what a town draws each day, if the reservoir has one.
pub data Reservoir {
  capacity: Volume,
  release: Volume,
  stored_at_start: Volume,
  supply: Volume? = none,
} where stored_at_start <= capacity

// Gives the town its supply and then lets out the daily release, as far as the water goes, and
// spills whatever still doesn't fit.
pub fn Reservoir.pass_day(self, stored: Volume, inflow: Flow) -> Figures {
  // No water appears or vanishes, and the reservoir is never over its capacity.
  claim result.flow + result.stored + result.supplied == stored + inflow
  claim result.stored <= @capacity

  // The town never gets more than its supply, and only gets less if no water is kept or let out.
  claim result.supplied <= (@supply else 0)
  claim if result.supplied < (@supply else 0) { result.flow == 0 and result.stored == 0 }

  // The release is met unless it runs dry, and is exceeded only when it's full.
  claim if result.flow < @release { result.stored == 0 }
  claim if result.flow > @release { result.stored == @capacity }

  supplied = min(inflow + stored, i128(@supply else 0))
  available = inflow + stored - supplied
  kept = min(max(available - @release, 0), i128(@capacity))
  Figures { flow: available - kept, stored: Int(kept), supplied: Int(supplied) }
}
