import ../rules/stories { Story }
import ../session

pub view StoryPicker() {
  <div class="stories" role="group" aria-label="Scenarios">
    for story in Story.all {
      <Card
        title={story.title}
        summary={story.summary}
        is_chosen={not session.current.is_mystery and session.setup == story.scenario()}
        on.choose={session.start(story.scenario())}
      />
    }
    <Card
      title="Mystery"
      summary="A secret setup. Would you ship it?"
      is_chosen={session.current.is_mystery}
      on.choose={session.start_mystery()}
    />
  </div>
}

view Card(title: Str, summary: Str, is_chosen: Bool, on.choose) {
  <button
    class="plain story"
    aria-label={title}
    aria-description={summary}
    aria-pressed={is_chosen}
    on.click={on.choose()}
  >
    <strong>{title}</strong>
    <span class="note">{summary}</span>
  </button>
}
