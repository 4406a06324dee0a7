// The three measures that trips are compared on, for searches that don't keep the trips themselves.
import ./network { Route }
import ./trips { total }

pub data Measures { cents: Int, minutes: Int, leg_count: Int }

pub const nothing = Measures { cents: 0, minutes: 0, leg_count: 0 }

pub fn Measures.then(self, route: Route) -> Measures {
  Measures {
    cents: total(@cents, route.cents),
    minutes: total(@minutes, route.minutes()),
    leg_count: total(@leg_count, 1),
  }
}

pub fn Measures.plus(self, other: Measures) -> Measures {
  Measures {
    cents: total(@cents, other.cents),
    minutes: total(@minutes, other.minutes),
    leg_count: total(@leg_count, other.leg_count),
  }
}

// The lesser of each measure. No one trip need achieve all three.
pub fn Measures.at_most(self, limit: Measures?) -> Measures {
  other = limit else return self
  Measures {
    cents: min(@cents, other.cents),
    minutes: min(@minutes, other.minutes),
    leg_count: min(@leg_count, other.leg_count),
  }
}

// Whether the first is no more than the second, on any measure. None stands for no way at all.
pub spec fn is_no_more(one: Measures?, other: Measures?) -> Bool {
  limit = other else return true
  one is some(least)
    and least.cents <= limit.cents
    and least.minutes <= limit.minutes
    and least.leg_count <= limit.leg_count
}

// Whether `there` is no more than `here` with this route added.
pub spec fn is_within(there: Measures?, here: Measures, route: Route) -> Bool {
  there is some(least)
    and least.cents <= here.cents + route.cents
    and least.minutes <= here.minutes + route.minutes()
    and least.leg_count <= here.leg_count + 1
}
