// The equipment that was quoted, and the systems that can be built from it.
import json { Json }
import ./battery { Bank, Loss, Reserve }

pub const max_money = 9_999_999_999
pub const max_watts = 5000
pub const max_amp_hours = 5000
pub const max_stock = 999

// A sum of money, in whole units of whichever currency the quote is in.
pub type Money = Int where 0 <= it <= max_money
pub type Watts = Int where 1 <= it <= max_watts
pub type AmpHours = Int where 1 <= it <= max_amp_hours
pub type Stock = Int where 1 <= it <= max_stock

pub table SystemVoltage | volts: Int {
  v12                   | 12
  v24                   | 24
  v48                   | 48
}

pub table BatteryVoltage | volts: Int {
  v2                     | 2
  v6                     | 6
  v12                    | 12
  v24                    | 24
  v48                    | 48
}

pub fn can_wire(system: SystemVoltage, battery: BatteryVoltage) -> Bool {
  system.volts % battery.volts == 0
}

// Batteries are wired in series, in sets that add up to the system's voltage.
pub data Wiring is Json { system: SystemVoltage, battery: BatteryVoltage }
  where can_wire(system, battery)

pub fn Wiring.set_size(self) -> Int { @system.volts / @battery.volts }

pub data Equipment is Json {
  panel_watts: Watts,
  panel_price: Money,
  battery_amp_hours: AmpHours,
  battery_price: Money,
  // How many batteries the supplier has, or none if there's no limit.
  stock: Stock? = none,
  wiring: Wiring,
  // The charge controller, the inverter, cables and labour, which every system needs once.
  other_costs: Money,
  reserve: Reserve,
  charging_loss: Loss,
  panel_loss: Loss,
  inverter_loss: Loss,
}

pub const max_panels = 24
pub const max_sets = 12

pub type Panels = Int where 1 <= it <= max_panels
pub type Sets = Int where 1 <= it <= max_sets

// A system counts its batteries in sets, so there's no way to write down an incomplete one.
pub data System { panels: Panels, sets: Sets }

pub fn Equipment.batteries(self, system: System) -> Int {
  // Strung together, the batteries make the system's voltage once for each set, with none left
  // over.
  claim result * @wiring.battery.volts == system.sets * @wiring.system.volts

  system.sets * @wiring.set_size()
}

pub fn Equipment.has_in_stock(self, system: System) -> Bool {
  // Strung together, the supplier's batteries make the system's voltage once for each set.
  claim result
    == if @stock is some(stock) {
      system.sets * @wiring.system.volts <= stock * @wiring.battery.volts
    }

  if @stock is some(stock) { @batteries(system) <= stock } else { true }
}

// The most that the supplier can do. If that isn't even one set, it's the one that they lack.
pub fn Equipment.largest_system(self) -> System {
  claim result.panels == max_panels
  claim @has_in_stock(result) or result.sets == 1
  claim every other: System {
    if @has_in_stock(other) { other.sets <= result.sets }
  }

  sets = if @stock is some(stock) { stock / @wiring.set_size() } else { max_sets }
  System { panels: max_panels, sets: sets.clamp(1, max_sets) }
}

pub fn Equipment.cost(self, system: System) -> Int {
  // Every panel and every battery is paid for, and the other costs are paid once.
  claim result == @other_costs + @panel_price * system.panels + @battery_price * @batteries(system)

  system.panels * @panel_price + @batteries(system) * @battery_price + @other_costs
}

pub fn Equipment.bank(self, system: System) -> Bank {
  // The bank holds just what the batteries that are paid for hold.
  claim result.capacity == @batteries(system) * @wiring.battery.volts * @battery_amp_hours * 1000
  claim result.reserve == @reserve and result.charging_loss == @charging_loss

  Bank {
    capacity: system.sets * @wiring.system.volts * @battery_amp_hours * 1000,
    reserve: @reserve,
    charging_loss: @charging_loss,
  }
}

// The harm to rule out is a price that leaves the school short. Nothing is thrown in for free: a
// larger system costs more by at least the price of its extra panels and of a battery for each set.
pub proof fn more_equipment_costs_more(equipment: Equipment, smaller: System, larger: System) {
  require smaller.panels <= larger.panels and smaller.sets <= larger.sets

  spec extra_panels = (larger.panels - smaller.panels) * equipment.panel_price
  spec extra_sets = (larger.sets - smaller.sets) * equipment.battery_price
  claim equipment.cost(larger) >= equipment.cost(smaller) + extra_panels + extra_sets
  claim equipment.cost(smaller)
    >= equipment.panel_price + equipment.battery_price + equipment.other_costs
}
