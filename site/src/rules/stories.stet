// Ready-made scenarios, each of which shows one way that a rollout can go.
import ./groups { Segment }
import ./scenario { Bug, Outage, Scenario, Skew }

pub table Story | title: Str      | summary: Str {
  hidden_bug    | "Hidden bug"    | "Easy users flatter a broken release."
  false_alarm   | "False alarm"   | "Hard users frame a healthy release."
  silent_crash  | "Silent crash"  | "It dies before it can report an error."
  blind_spot    | "Blind spot"    | "The bug is where no reports come from."
  clean_release | "Clean release" | "Nothing is wrong, and nothing is skewed."
}

const slow_asian_phones = Segment { device: :phone, region: :asia, connection: :slow }
const fast_european_phones = Segment { device: :phone, region: :europe, connection: :fast }
const fast_asian_desktops = Segment { device: :desktop, region: :asia, connection: :fast }

pub fn Story.scenario(self) -> Scenario {
  match self {
    :hidden_bug => Scenario {
      bug: Bug { users: slow_asian_phones, percent: 12 },
      skew: Skew { users: Segment { connection: :fast }, factor: 6 },
    }
    :false_alarm => Scenario { skew: Skew { users: Segment { connection: :slow }, factor: 6 } }
    :silent_crash => Scenario {
      bug: Bug { users: fast_european_phones, percent: 2, symptom: :crash },
    }
    :blind_spot => Scenario {
      bug: Bug { users: fast_asian_desktops, percent: 5 },
      outage: Outage { users: fast_asian_desktops, percent: 100 },
    }
    :clean_release => Scenario {}
  }
}
