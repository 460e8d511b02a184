// What the catalog makes of a find.
import ../../share/features { Features }
import ../../share/numbers { Number }
import ../../src/comparing { Comparison, Neighbor }
import ../../src/numbering { Verdict }
import ./sketch
import ./stamp_parts { NumberLink }

pub view VerdictCallout(verdict: Verdict) {
  live number = verdict.number

  <div class="callout is-{verdict.standing.name}" role="status">
    match verdict.standing {
      :listed => {
        <h2>"Already listed"</h2>
        <p>"All five features match " <NumberLink number={@number}/> "."</p>
      }
      :withdrawn => {
        <h2>"Listed once, but withdrawn"</h2>
        <p>
          "It matches " <NumberLink number={@number}/> ", which an accepted report would restore."
        </p>
      }
      :new_variety => {
        <h2>"A new variety"</h2>
        <p>
          "It has the design and value of "
          <NumberLink number={Number { main: @number.main }}/>
          ". Accepted now, it would be No. {@number.label()}."
        </p>
      }
      :new_stamp => {
        <h2>"A new stamp"</h2>
        <p>
          "No entry has this design at this value. Accepted now, it would be No. {@number.label()}."
        </p>
      }
    }
  </div>
}

pub view ClosestEntries(comparison: Comparison) {
  <div>
    <h2>"Closest entries"</h2>
    if comparison.closest.is_empty() {
      <p class="muted">"Nothing in the catalog has a similar design or the same value."</p>
    }
    <ol class="list illustrated neighbors">
      for neighbor in comparison.closest key neighbor.stamp.number.label() {
        <NeighborRow neighbor={neighbor} find={comparison.find}/>
      }
    </ol>
  </div>
}

view NeighborRow(neighbor: Neighbor, find: Features) {
  live listed = neighbor.stamp.features

  <li>
    <sketch.Thumbnail features={@listed}/>
    <div>
      <h3>
        <NumberLink number={neighbor.stamp.number}/>
        " · {@listed.title()} "
        if neighbor.stamp.withdrawal is not none { <span class="badge danger">"Withdrawn"</span> }
      </h3>
      if neighbor.differences.is_empty() { <p class="success">"No differences"</p> }
      for feature in neighbor.differences {
        <p>
          <span class="muted">"{feature.label}: "</span>
          <mark>{@listed.describe(feature)}</mark>
          <span class="muted">", where the find has "</span>
          {find.describe(feature)}
        </p>
      }
    </div>
  </li>
}
