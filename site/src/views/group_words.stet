// Puts several groups into a phrase.
import ../rules/groups { Group }
import ../rules/traffic { share_of_users }
import ./figures { percent }

const most_named = 3

pub fn name_all(found: [Group]) -> Text { in_a_list(found.map(group => group.label())) }

pub fn name_some(found: [Group]) -> Text {
  var names = found[..min(found.size, most_named)].map(group => group.label())
  if found.size > most_named { names.push(other_groups(found.size - most_named)) }

  in_a_list(names)
}

// For a sentence that names just one of these groups. It counts any others, between these words.
pub fn count_others(found: [Group], before: Str, after: Str = "") -> Text {
  if found.size == 1 { "" } else { "{before}{other_groups(found.size - 1)}{after}" }
}

fn other_groups(count: Int) -> Text { count.with_noun("other group", "other groups") }

fn in_a_list(take names: List<Text>) -> Text {
  last = names.pop() else panic("there's a group to name")
  if names.is_empty() { last } else { "{names.join(", ")} and {last}" }
}

pub fn describe_share(found: [Group]) -> Text {
  "{percent(share_of_users(found), places: 0)} of the users"
}
