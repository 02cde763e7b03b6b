// The values that a plan gets for whatever it leaves out.
import ./numbers { Positive }
import ./records { Pen }
import ./replay { Bays, ChangeoverSeconds, HoldMinutes }

pub const bays: Bays = 1
pub const hold: HoldMinutes = 3
pub const changeover: ChangeoverSeconds = 20

// The largest load that a bus took, or none if no bus took anybody.
pub fn seats(pen: Pen) -> Positive? { Positive.of(try pen.buses.map(bus => bus.boarded).max()) }

// The median of the people who boarded a bus in a minute, or the higher of the middle two. It's
// none if no bus spent time loading anybody.
pub fn pace(pen: Pen) -> Positive? {
  paces = pen.buses
    .filter(bus => bus.boarded > 0 and bus.loading_at < bus.departed_at)
    .map(bus => (bus.boarded * 60).ceil_div(bus.departed_at - bus.loading_at))
    .sorted()
  Positive(try paces.get(paces.size / 2))
}
