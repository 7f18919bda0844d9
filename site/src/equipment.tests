import ./plan

test "a 24 V system buys its 12 V batteries in pairs" {
  equipment = plan.example().quotes[0].equipment
  system = System { panels: 5, sets: 3 }
  expect equipment.batteries(system) == 6
  expect equipment.bank(system).capacity == 7_200_000
  expect equipment.cost(system) == 950_000 + 2_520_000 + 600_000
}

test "a battery's voltage can't be above the system's" {
  expect can_wire(:v12, :v2) and can_wire(:v24, :v24) and can_wire(:v48, :v6)
  expect not can_wire(:v12, :v24) and not can_wire(:v24, :v48)
}

// The claims take these columns on trust, and a saved plan holds only the names.
expect SystemVoltage.all.all(voltage => voltage.name == "v{voltage.volts}")
expect BatteryVoltage.all.all(voltage => voltage.name == "v{voltage.volts}")
