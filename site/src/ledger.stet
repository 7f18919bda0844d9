// Accounts for where a trial's energy goes, one day at a time.
import ./trial { Trial }

pub data Account {
  made: Int = 0,
  used: Int = 0,
  lost_in_charging: Int = 0,
  // Sunshine that a full battery had no room for.
  spare: Int = 0,
  // What the loads went without, because the battery was empty.
  unmet: Int = 0,
}

spec fn net(account: Account) -> Int {
  account.made - account.lost_in_charging - account.spare - account.used + account.unmet
}

pub fn account_for_day(trial: Trial, day: Int) -> Account {
  require 0 <= day < trial.flows.size / 24
  claim accounts_for(result, trial, day * 24, day * 24 + 24)

  // The figures add up to the change in the battery's charge.
  claim net(result) == trial.charges[day * 24 + 24] - trial.charges[day * 24]

  var account = Account {}
  for hour in day * 24..day * 24 + 24 {
    invariant net(account) == trial.charges[hour] - trial.charges[day * 24]
    invariant accounts_for(account, trial, day * 24, hour)

    flow = trial.flows[hour]
    gain = trial.charges[hour + 1] - trial.charges[hour]
    account.made += flow.made
    account.used += flow.used
    if flow.made > flow.used {
      lost = lost_in_hour(trial, hour)

      // These steps multiply out the percentage, for the proof of the day's loss.
      spec taken = stored_in(trial, day * 24, hour) + account.lost_in_charging
      spec loss = trial.bank.charging_loss
      prove stored_in(trial, day * 24, hour + 1) == stored_in(trial, day * 24, hour) + gain
      prove (taken + gain + lost) * loss == taken * loss + (gain + lost) * loss
      account.lost_in_charging += lost
      prove (stored_in(trial, day * 24, hour + 1) + account.lost_in_charging) * loss
        == taken * loss + (gain + lost) * loss
      account.spare += flow.made - flow.used - gain - lost
    } else {
      prove stored_in(trial, day * 24, hour + 1) == stored_in(trial, day * 24, hour)
      account.unmet += flow.used - flow.made + gain
    }
  }

  account
}

// A battery that fills takes only what it needs to. Any other takes all that it's offered.
fn lost_in_hour(trial: Trial, hour: Int) -> Int {
  require 0 <= hour < trial.flows.size and trial.flows[hour].made > trial.flows[hour].used
  spec stored = trial.charges[hour + 1] - trial.charges[hour]
  spec left = trial.flows[hour].made - trial.flows[hour].used - stored - result
  claim result >= 0 and 0 <= result * 100 - (stored + result) * trial.bank.charging_loss <= 100
  claim left == 0 or (left > 0 and trial.charges[hour + 1] == trial.bank.capacity)

  (flow, gain) = (trial.flows[hour], trial.charges[hour + 1] - trial.charges[hour])
  if trial.charges[hour + 1] < trial.bank.capacity { return flow.made - flow.used - gain }
  (gain * 100).ceil_div(100 - trial.bank.charging_loss) - gain
}

// What each figure has to be, for the hours between two moments.
spec fn accounts_for(account: Account, trial: Trial, from: Int, until: Int) -> Bool {
  flows = trial.flows[from..until]
  offered = flows.sum(flow => max(0, flow.made - flow.used))
  taken = stored_in(trial, from, until) + account.lost_in_charging

  has_totals =
    account.made == flows.sum(flow => flow.made) and account.used == flows.sum(flow => flow.used)

  // The loss is its percentage of what the battery took, rounded up by a milliwatt-hour an hour.
  rounding = account.lost_in_charging * 100 - taken * trial.bank.charging_loss
  has_loss = account.lost_in_charging >= 0 and 0 <= rounding <= (until - from) * 100

  // Sun is spare only if the battery was full, and a load is unmet only if it was empty.
  was_full = any at in from..until { trial.charges[at + 1] == trial.bank.capacity }
  was_empty = any at in from..until { trial.charges[at + 1] == 0 }
  has_spare =
    account.spare == offered - taken and (account.spare == 0 or (account.spare > 0 and was_full))
  has_unmet = account.unmet == 0 or (account.unmet > 0 and was_empty)

  has_totals and has_loss and has_spare and has_unmet
}

spec fn stored_in(trial: Trial, from: Int, until: Int) -> Int {
  range_list(from, until).sum(at => max(0, trial.charges[at + 1] - trial.charges[at]))
}

pub fn lowest_percent_of_day(trial: Trial, day: Int) -> Int {
  require 0 <= day < trial.flows.size / 24
  claim every at in day * 24..=day * 24 + 24 { result <= trial.bank.percent(trial.charges[at]) }
  claim any at in day * 24..=day * 24 + 24 { result == trial.bank.percent(trial.charges[at]) }

  trial.bank.percent(trial.charges[day * 24..=day * 24 + 24].min() else panic("a day has hours"))
}
