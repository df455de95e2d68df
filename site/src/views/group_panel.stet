import widgets/tabs
import ./comparison_table { ComparisonTable }
import ./counts_table { CountsTable }

table Sheet  | title: Str {
  comparison | "Error rates"
  counts     | "Raw counts"
}

pub view GroupPanel() {
  var sheet = Sheet.comparison

  <section class="panel" aria-label="Among like users">
    <header>
      <h2>"Among like users"</h2>
      <tabs.Tabs
        id="sheets"
        aria-label="Tables"
        items={Sheet.all}
        selected={@sheet}
        on.select={@sheet = value}
      >
        view label(item) { "{item.title}" }
      </tabs.Tabs>
    </header>
    <tabs.Panel id="sheets" style.padding="0">
      match @sheet {
        :comparison => <ComparisonTable/>
        :counts => <CountsTable/>
      }
    </tabs.Panel>
  </section>
}
