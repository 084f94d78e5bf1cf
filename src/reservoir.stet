// What a reservoir does with one day's water.

// An amount of water that comes from a file, in whole units.
pub type Volume = Int where it >= 0

// A day's flow past a station. It's wide enough for the largest readings of any number of gauges.
pub type Flow = i128 where it >= 0

// A station's figures for one day: what left it, and what it held when the day ended.
pub data Figures { flow: Flow, stored: Volume = 0 }

pub data Reservoir { capacity: Volume, release: Volume, stored_at_start: Volume }
  where stored_at_start <= capacity

// Lets out the daily release, or all that there is, and spills whatever still doesn't fit.
pub fn Reservoir.pass_day(self, stored: Volume, inflow: Flow) -> Figures {
  // No water appears or vanishes, and the reservoir is never over its capacity.
  claim result.flow + result.stored == stored + inflow
  claim result.stored <= @capacity

  // The release is met unless it runs dry, and is exceeded only when it's full.
  claim if result.flow < @release { result.stored == 0 }
  claim if result.flow > @release { result.stored == @capacity }

  available = inflow + stored
  kept = min(max(available - @release, 0), i128(@capacity))
  Figures { flow: available - kept, stored: Int(kept) }
}
