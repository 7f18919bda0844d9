// Puts one system through the stretch, and judges it.
import ./battery { Bank, Flow, max_hours }
import ./equipment { System }
import ./stretch { Stretch }

// A large battery with too few panels can stay above its reserve once, just by starting full. It
// never gets that charge back, so the next cloud would leave the school dark. That's `slow_refill`.
pub type Verdict = sufficient | dips_below_reserve | slow_refill

pub type Trial {
  pub readonly system: System,
  pub readonly bank: Bank,
  pub readonly flows: List<Flow>,
  // The charge at the start, and then at the end of each hour.
  pub readonly charges: List<Int>,
  pub readonly verdict: Verdict,
}
  claim @charges.size == @flows.size + 1 and @flows.size <= max_hours
  // The charge never exceeds the capacity.
  claim every charge in @charges { 0 <= charge <= @bank.capacity }
  // Every hour follows the battery's rule, which counts the charging loss.
  claim every hour in 0..@flows.size {
    @charges[hour + 1] == @bank.after_hour(@charges[hour], @flows[hour])
  }
  // A system is sufficient just when it keeps its reserve, and ends with the charge it began with.
  claim (@verdict == :dips_below_reserve)
    == any charge in @charges { charge * 100 < @bank.capacity * @bank.reserve }
  claim if @verdict != :dips_below_reserve {
    (@verdict == :sufficient) == (@charges[@flows.size] >= @charges[0])
  }

pub fn Trial.new(stretch: Stretch, system: System) -> Trial {
  claim never panics
  claim result.system == system and result.bank == stretch.equipment.bank(system)
  claim result.flows == stretch.flows_with(system.panels)

  // It starts with what the first day, which is clear, would leave of a full battery.
  claim result.charges[0] == result.bank.follow(result.bank.capacity, result.flows[..24])[24]

  bank = stretch.equipment.bank(system)
  flows = stretch.flows_with(system.panels)

  // No battery is full at midnight. It starts with what it would have left after a clear day.
  start = bank.follow(bank.capacity, flows[..24])[24]
  charges = bank.follow(start, flows)
  Trial { system, bank, flows, charges, verdict: judge(bank, charges) }
}

fn judge(bank: Bank, charges: [Int]) -> Verdict {
  if charges.any(charge => bank.is_below_reserve(charge)) { return :dips_below_reserve }
  if charges[charges.size - 1] < charges[0] { :slow_refill } else { :sufficient }
}

// The moments below count hours from the first midnight, as the charges do.
pub fn Trial.lowest_moment(self) -> Int {
  claim 0 <= result < @charges.size
  claim every charge in @charges { @charges[result] <= charge }

  var lowest = 0
  for moment, charge in @charges {
    if charge < @charges[lowest] { lowest = moment }
  }

  lowest
}

pub fn Trial.lowest_percent(self) -> Int {
  claim every charge in @charges { result <= @bank.percent(charge) }
  claim any charge in @charges { result == @bank.percent(charge) }

  // The figure on the chart never contradicts the verdict beside it.
  claim (result < @bank.reserve) == (@verdict == :dips_below_reserve)

  @bank.percent(@charges[@lowest_moment()])
}

pub fn Trial.first_dip(self) -> Int? {
  claim (result is none) == (@verdict != :dips_below_reserve)
  claim if result is some(dip) {
    every moment in 0..=dip { @bank.is_below_reserve(@charges[moment]) == (moment == dip) }
  }

  @charges.find_where(charge => @bank.is_below_reserve(charge))
}

// The harm to rule out is a dark classroom. In a sufficient system, the panels and the battery
// cover the whole of every hour's load.
pub proof fn sufficient_never_goes_dark(trial: Trial, hour: Int) {
  require trial.verdict == :sufficient and 0 <= hour < trial.flows.size
  claim trial.charges[hour] + trial.flows[hour].made >= trial.flows[hour].used
}

// Nor does it depend on everything going just as planned. With as much sun or more, and as much use
// or less, it keeps its reserve and ends ready to do it all again, however often the cloud returns.
pub proof fn sufficient_holds_in_kinder_weeks(trial: Trial, start: Int, flows: [Flow]) {
  require trial.verdict == :sufficient and trial.charges[0] <= start <= trial.bank.capacity
  require is_kinder(flows, trial.flows)

  spec charges = trial.bank.follow(start, flows)
  claim every charge in charges { charge * 100 >= trial.bank.capacity * trial.bank.reserve }
  claim charges[flows.size] >= trial.charges[0]

  stays_ahead(trial, start, flows, flows.size)
}

// A battery that starts no lower and has kinder hours is no lower at any moment up to `until`.
proof fn stays_ahead(trial: Trial, start: Int, flows: [Flow], until: Int) {
  require trial.charges[0] <= start <= trial.bank.capacity and is_kinder(flows, trial.flows)
  require 0 <= until <= flows.size

  spec charges = trial.bank.follow(start, flows)
  claim every moment in 0..=until { charges[moment] >= trial.charges[moment] }

  if until > 0 { stays_ahead(trial, start, flows, until - 1) }
}

pub spec fn is_kinder(flows: [Flow], than: [Flow]) -> Bool {
  flows.size == than.size and every hour in 0..flows.size {
    flows[hour].made >= than[hour].made and flows[hour].used <= than[hour].used
  }
}
