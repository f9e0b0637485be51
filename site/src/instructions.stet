// How to run an activity, as its own screen and its timer show it.
import ../../share/activity { Details }

pub view Instructions(details: Details) {
  <aside class="card stack instructions">
    <h2>"How to run it"</h2>
    if details.steps.is_blank() {
      <p class="muted">"No steps have been written yet."</p>
    } else {
      <p>{details.steps}</p>
    }
    if not details.materials.is_blank() {
      <h3>"What to bring"</h3>
      <p>{details.materials}</p>
    }
  </aside>
}
