// Puts what could still be hidden into sentences.
import ../rules/unknowns { Unknowns, WorstCase }
import ./group_words { describe_share, name_some }

pub fn describe_unknowns(found: Unknowns) -> List<Text> {
  var sentences = List<Text>()
  if found.rise is some(rise) {
    sentences.push("Errors could be up by {figure(rise)} points in {rise.group.label()}.")
  }

  if found.crash is some(crash) {
    sentences.push(
      "A crash of {figure(crash)}% of requests could be hidden in {crash.group.label()}."
    )
  }

  if not found.unchecked.is_empty() {
    share = describe_share(found.unchecked)
    verb = if found.unchecked.size == 1 { "is" } else { "are" }
    sentences.push("{name_some(found.unchecked)}, {share}, {verb} unchecked.")
  }

  sentences
}

fn figure(worst: WorstCase) -> Text { "{worst.tenths / 10}.{worst.tenths % 10}" }
