// A battery bank, followed one hour at a time. Energy is counted in whole milliwatt-hours, and
// every rounding goes against the battery, so that it can't make a system look better than it is.

pub const max_reserve = 90
pub const max_loss = 60

// Far longer than any stretch. With a limit, the proofs know that the charges fit in a list.
pub const max_hours = 365 * 24

// With a reserve of nothing, an empty battery and a dark classroom would count as sufficient.
pub type Reserve = Int where 1 <= it <= max_reserve

// A loss can't be set to nothing, so there's no way to leave it out.
pub type Loss = Int where 1 <= it <= max_loss

// A Size is small enough to be multiplied by a percentage without overflowing.
pub type Energy = Size

pub data Bank { capacity: Energy, reserve: Reserve, charging_loss: Loss } where capacity > 0

// What the panels make in one hour, and what the loads use.
pub data Flow { made: Energy, used: Energy }

// What reaches the battery when it's offered this much.
pub fn Bank.after_loss(self, offered: Energy) -> Int { offered * (100 - @charging_loss) / 100 }

// The panels feed the loads first. The battery takes what's left over, or makes up what's missing.
pub fn Bank.after_hour(self, charge: Int, flow: Flow) -> Int {
  proved require 0 <= charge <= @capacity
  spec spare = flow.made - flow.used
  claim 0 <= result <= @capacity

  // Charging loses at least its percentage, and no more than rounding adds unless the bank fills.
  claim if spare > 0 {
    0 <= (result - charge) * 100 <= spare * (100 - @charging_loss)
  }

  claim if spare > 0 and result < @capacity {
    (result - charge + 1) * 100 > spare * (100 - @charging_loss)
  }

  // Whatever the loads lack comes out of the battery, until it's empty.
  claim if spare <= 0 { result == max(0, charge + spare) }

  // The battery never gains all that it's offered.
  claim if spare > 0 { result - charge < spare }

  if flow.made > flow.used {
    min(@capacity, charge + @after_loss(flow.made - flow.used))
  } else {
    max(0, charge - (flow.used - flow.made))
  }
}

// The charge at the start, and then at the end of each hour.
pub fn Bank.follow(self, start: Int, flows: [Flow]) -> List<Int> {
  proved require 0 <= start <= @capacity and flows.size <= max_hours
  claim never panics
  claim result.size == flows.size + 1 and result[0] == start
  claim every charge in result { 0 <= charge <= @capacity }
  claim every hour in 0..flows.size { result[hour + 1] == @after_hour(result[hour], flows[hour]) }

  var charges: List<Int> = [start]
  for hour, flow in flows { charges.push(@after_hour(charges[hour], flow)) }
  charges
}

pub fn Bank.is_below_reserve(self, charge: Energy) -> Bool { charge * 100 < @capacity * @reserve }

// This rounds down, so a charge that's below the reserve never reads as equal to it.
pub fn Bank.percent(self, charge: Energy) -> Int {
  claim result * @capacity <= charge * 100 < (result + 1) * @capacity
  claim (result < @reserve) == @is_below_reserve(charge)

  charge * 100 / @capacity
}
