// The published list.
import ../../src/catalog
import ./layout { Layout }

view CatalogScreen() at "/" in Layout {
  live stamps = await Server.catalog.list()

  <h1>"The catalog"</h1>
  if @stamps.is_empty() { <p class="empty">"No stamps are listed yet."</p> }
  <ul class="list">
    for stamp in @stamps key stamp.number.label() {
      <li>"{stamp.number.label()} {stamp.features.title()}"</li>
    }
  </ul>
}
