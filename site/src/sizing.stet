// Finds the cheapest sufficient system that's in stock, for a stretch.
import ./equipment { System, max_panels, max_sets }
import ./stretch { Stretch }
import ./trial { Trial }

pub fn is_sufficient(stretch: Stretch, system: System) -> Bool {
  Trial(stretch, system).verdict == :sufficient
}

pub fn is_candidate(stretch: Stretch, system: System) -> Bool {
  stretch.equipment.has_in_stock(system) and is_sufficient(stretch, system)
}

// A tie goes to fewer batteries, and then to fewer panels.
pub spec fn wins_a_tie(system: System, other: System) -> Bool {
  system.sets < other.sets or (system.sets == other.sets and system.panels <= other.panels)
}

// Why a search found nothing. If it's short of stock, some system would do but for the stock.
pub type Obstacle = nothing_works | short_of_stock

pub type Finding<T> = found(T) | blocked(Obstacle)

pub type Sizing { pub readonly stretch: Stretch, pub readonly finding: Finding<System> }
  claim if @finding is :found(best) { is_candidate(@stretch, best) }
  // No candidate costs less than the best, and there's a best whenever there's a candidate.
  claim every other: System {
    if is_candidate(@stretch, other) {
      @finding is :found(best) and @stretch.equipment.cost(best) <= @stretch.equipment.cost(other)
    }
  }
  // Among those that cost the same, it's the one that wins the tie.
  claim every other: System {
    if @finding is :found(best)
        and is_candidate(@stretch, other)
        and @stretch.equipment.cost(other) == @stretch.equipment.cost(best) {
      wins_a_tie(best, other)
    }
  }
  claim if @finding is :blocked(obstacle) {
    (obstacle == :short_of_stock) == any other: System { is_sufficient(@stretch, other) }
  }

pub fn Sizing.new(stretch: Stretch) -> Sizing {
  claim result.stretch == stretch

  // The sort is stable, so a tie goes to fewer batteries, which wear out sooner than panels do.
  by_cost = all_systems().sorted_by(system => stretch.equipment.cost(system))
  if by_cost.first_where(system => is_candidate(stretch, system)) is some(best) {
    return Sizing { stretch, finding: :found(best) }
  }

  // Those in stock have all been tried already.
  is_short = by_cost.any(
    system => not stretch.equipment.has_in_stock(system) and is_sufficient(stretch, system)
  )

  Sizing { stretch, finding: :blocked(if is_short { :short_of_stock } else { :nothing_works }) }
}

pub fn Sizing.best(self) -> System? {
  if @finding is :found(system) { system } else { none }
}

pub fn Sizing.cost(self) -> Int? { @stretch.equipment.cost(try @best()) }

pub fn all_systems() -> List<System> {
  claim every system: System { result.has(system) }
  claim every later in 0..result.size {
    every earlier in 0..=later { wins_a_tie(result[earlier], result[later]) }
  }

  systems = List.filled_by(max_sets * max_panels, at => System {
    panels: at % max_panels + 1,
    sets: at / max_panels + 1,
  })

  prove every system: System {
    systems[(system.sets - 1) * max_panels + system.panels - 1] == system
  }

  systems
}

// No system is passed over because its trial overflowed or never ended.
pub proof fn every_system_is_judged(stretch: Stretch, system: System) {
  claim is_sufficient(stretch, system) returns _
}
