import ./comparison_table { ComparisonTable }

pub view GroupPanel() {
  <section class="panel groups" aria-label="Among like users">
    <header><h2>"Among like users"</h2></header>
    <ComparisonTable/>
  </section>
}
