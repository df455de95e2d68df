// Puts what could still be hidden into sentences.
import ../rules/groups { Group }
import ../rules/traffic { share_of_users }
import ../rules/unknowns { Unknowns, WorstCase }
import ./figures { percent }

const most_named = 3

pub fn describe_unknowns(found: Unknowns) -> List<Text> {
  var sentences = List<Text>()
  if found.rise is some(rise) {
    sentences.push("Errors could be up by {figure(rise)} points in {rise.group.label()}.")
  }

  if found.crash is some(crash) {
    sentences.push(
      "A crash of {figure(crash)}% of requests could be hidden in {crash.group.label()}."
    )
  }

  if not found.unchecked.is_empty() {
    share = percent(share_of_users(found.unchecked), places: 0)
    verb = if found.unchecked.size == 1 { "is" } else { "are" }
    sentences.push("{name_some(found.unchecked)}, {share} of the users, {verb} unchecked.")
  }

  sentences
}

fn figure(worst: WorstCase) -> Text { "{worst.tenths / 10}.{worst.tenths % 10}" }

fn name_some(found: [Group]) -> Text {
  var names = found[..min(found.size, most_named)].map(group => group.label())
  if found.size > most_named {
    names.push((found.size - most_named).with_noun("other group", "other groups"))
  }

  last = names.pop() else panic("there's a group to name")
  if names.is_empty() { last } else { "{names.join(", ")} and {last}" }
}
