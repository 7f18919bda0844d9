// The answer to the head teacher's question, in a headline and a sentence.
import ./contest { Headline, NextHour, Offer, Shortfall }
import ./equipment { max_panels, max_sets }
import ./plan { Plan }
import ./school
import ./sizing { Obstacle }
import ./words

data Wording { headline: Text, figure: Text = "", detail: Text }

live wording = put_in_words(school.headline, school.plan)

pub view Answer() {
  <div class="answer" role="status">
    <p class="eyebrow">
      match school.plan.goal {
        :cheapest_system
          if school.plan.quotes.any(
            quote => quote.equipment.stock is not none
          ) => "The cheapest system in stock that works"
        :cheapest_system => "The cheapest system that works"
        :fixed_budget => "What {words.money(school.plan.currency, school.plan.budget)} buys"
      }
    </p>
    <h2>{@wording.headline}</h2>
    if not @wording.figure.is_empty() { <p class="figure">{@wording.figure}</p> }
    <p class="detail">{@wording.detail}</p>
  </div>
}

// On a phone the answer is above the forms, so this keeps it in sight while she fills them in.
pub view RunningAnswer() {
  <p class="running-answer" aria-hidden="true">
    <b>{@wording.headline}</b><span>{@wording.figure}</span>
  </p>
}

fn put_in_words(headline: Headline, plan: Plan) -> Wording {
  cloud = through_cloud(plan.weather.cloudy_days)
  match headline {
    :no_loads => Wording {
      headline: "There's nothing to power yet",
      detail: "Add a load, or tick one in the list.",
    }
    :no_study_loads => Wording {
      headline: "Nothing is on for study",
      detail: "To count study hours, set a load to be on for as long as study lasts.",
    }
    :blocked(obstacle) => Wording {
      headline: words.obstacle(obstacle),
      detail: explain(obstacle, plan),
    }
    :cheapest(winner) => Wording {
      headline: system_of(winner, plan),
      figure: words.money(plan.currency, winner.cost) + words.from_quote(plan, winner.position),
      detail: if plan.proposal(0).has_study_loads() {
        "Enough for {words.hours(plan.study_hours)} of study every evening, {cloud}."
      } else {
        "Enough for these loads, {cloud}. None of them is set to be on for study."
      },
    }
    :too_little(shortfall) => Wording {
      headline: "No study hours to count on",
      detail: "One hour needs {more_money(shortfall, plan)}. Try leaving out a load that can wait.",
    }
    :affords(winner, next) => Wording {
      headline: "{words.hours(winner.hours)} of study every evening",
      figure: system_of(winner, plan) + words.from_quote(plan, winner.position),
      detail: "The whole system costs {words.money(plan.currency, winner.cost)}. It keeps the lights on {cloud}. {next_hour(next, plan)}",
    }
  }
}

fn explain(obstacle: Obstacle, plan: Plan) -> Text {
  whichever = if plan.quotes.size > 1 { ", with every quote" } else { "" }
  match obstacle {
    :nothing_works => "Even {max_panels} panels and {max_sets} sets of batteries fall short{whichever}. Try larger ones, fewer loads or fewer cloudy days."
    :short_of_stock => "Every small system that's enough needs more batteries than its supplier has. Try another supplier, larger batteries, fewer loads or fewer cloudy days."
  }
}

fn system_of(offer: Offer, plan: Plan) -> Text {
  words.system(plan.quotes[offer.position].equipment, offer.system)
}

fn more_money(shortfall: Shortfall, plan: Plan) -> Text {
  amount = "{words.money(plan.currency, shortfall.amount)} more in the budget"
  if plan.quotes.size == 1 {
    amount
  } else {
    "{amount}, with {plan.quotes[shortfall.position].name}"
  }
}

fn next_hour(next: NextHour, plan: Plan) -> Text {
  match next {
    :too_long => "That's the longest evening that this page tries."
    :blocked(:nothing_works) => "No small system gives another hour."
    :blocked(:short_of_stock) => "{words.obstacle(:short_of_stock)} for another hour."
    :needs(shortfall) => "Another hour needs {more_money(shortfall, plan)}."
  }
}

fn through_cloud(days: Int) -> Text {
  match days {
    0 => "as long as the sky stays clear"
    1 => "even through a cloudy day"
    else => "even through {days} cloudy days in a row"
  }
}
