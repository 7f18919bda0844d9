// Accounts for where a trial's energy goes, one day at a time.
import ./trial { Trial }

pub data Account {
  made: Int = 0,
  used: Int = 0,
  lost_in_charging: Int = 0,
  // Sunshine that a full battery had no room for.
  spare: Int = 0,
  // What the loads went without, because the battery was empty.
  unmet: Int = 0,
}

spec fn net(account: Account) -> Int {
  account.made - account.lost_in_charging - account.spare - account.used + account.unmet
}

pub fn account_for_day(trial: Trial, day: Int) -> Account {
  require 0 <= day < trial.flows.size / 24

  // The figures add up to the change in the battery's charge.
  claim net(result) == trial.charges[day * 24 + 24] - trial.charges[day * 24]

  var account = Account {}
  for hour in day * 24..day * 24 + 24 {
    invariant net(account) == trial.charges[hour] - trial.charges[day * 24]

    flow = trial.flows[hour]
    gain = trial.charges[hour + 1] - trial.charges[hour]
    account.made += flow.made
    account.used += flow.used
    if flow.made > flow.used {
      taken = (gain * 100).ceil_div(100 - trial.bank.charging_loss)
      account.lost_in_charging += taken - gain
      account.spare += flow.made - flow.used - taken
    } else {
      account.unmet += flow.used - flow.made + gain
    }
  }

  account
}

pub fn lowest_percent_of_day(trial: Trial, day: Int) -> Int {
  trial.bank.percent(trial.charges[day * 24..=day * 24 + 24].min() else panic("a day has hours"))
}
