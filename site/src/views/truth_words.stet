// Puts what was planted into sentences.
import ../rules/groups { Segment }
import ../rules/scenario { Bug, Outage, Skew }

fn describe_users(users: Segment) -> Text {
  if users == Segment {} { return "all users" }

  device = users.device.map(it => "{it.name} ") else ""
  region = users.region.map(it => if it == :americas {
    " in the {it.label}"
  } else {
    " in {it.label}"
  }) else ""

  connection = users.connection.map(it => " on {it.name} connections") else ""
  "{device}users{region}{connection}"
}

pub fn describe_bug(bug: Bug) -> Text {
  if bug.percent == 0 {
    return "None. The canary was exactly as good as the old version."
  }

  broke = match bug.symptom {
    :error => "broke"
    :crash => "silently crashed"
  }

  "The canary {broke} {bug.percent}% of the working requests from {describe_users(bug.users)}."
}

pub fn describe_skew(skew: Skew, was_steered: Bool) -> Text {
  apart = if was_steered { ", apart from your steering" } else { "" }
  if skew.factor == 1 or skew.users == Segment {} {
    return "None. Everyone had the same chance of getting the canary{apart}."
  }

  "The canary was up to {skew.factor} times as likely to go to {describe_users(skew.users)}{apart}."
}

pub fn describe_outage(outage: Outage) -> Text {
  if outage.percent == 0 { return "None." }
  "Both versions lost {outage.percent}% of the reports from {describe_users(outage.users)}."
}

expect describe_users(Segment { region: :americas }) == "users in the Americas"
expect describe_skew(Skew { users: Segment {}, factor: 5 }, false).starts_with("None.")
