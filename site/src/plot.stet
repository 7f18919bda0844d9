// The shapes in the chart. Across, a unit is an hour. Down, the drawing is 100 units tall.
import ./trial { Trial }

pub fn height_of_charge(trial: Trial, moment: Int) -> F64 {
  F64(trial.charges[moment]) * 100.0 / F64(trial.bank.capacity)
}

pub fn charge_line(trial: Trial) -> Text {
  List.filled_by(trial.charges.size, at => point(at, height_of_charge(trial, at))).join(" ")
}

// The outline of a bar for each hour, where `peak` is the full height.
pub fn bars(amounts: [Int], peak: Int) -> Text {
  var points: List<Text> = [point(0, 0.0)]
  for hour, amount in amounts {
    height = F64(amount) * 100.0 / F64(peak)
    points.extend([point(hour, height), point(hour + 1, height)])
  }

  points.push(point(amounts.size, 0.0))
  points.join(" ")
}

fn point(moment: Int, height: F64) -> Text { "{moment},{(100.0 - height).to_fixed(1)}" }

expect bars([1, 4], 4) == "0,100.0 0,75.0 1,75.0 1,0.0 2,0.0 2,100.0"
