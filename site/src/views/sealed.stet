import icons { Icon }

// Stands in for the setup while what was planted is a secret.
pub view Sealed() {
  <aside class="panel sealed" aria-label="The trap is sealed">
    <Icon name={icons.lock}/>
    <h2>"The trap is sealed"</h2>
    <p>"There may be a bug, a skew or an outage, or nothing at all."</p>
    <p class="note">"Revert the release, or widen it to 100%, to see the truth."</p>
  </aside>
}
