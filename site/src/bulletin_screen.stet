// What's new in the catalog.
import locale
import ../../share/names
import ../../src/bulletin { Finder, Item }
import ./event_words { past_tense, reason_for }
import ./layout { Layout }
import ./sketch
import ./stamp_parts { NumberLink }

view BulletinScreen(before: Text? = none) at "/bulletin" in Layout {
  live news = await Server.bulletin.news(before)
  live finders = await Server.bulletin.top_finders()

  <title>"The bulletin"</title>
  <header>
    <hgroup>
      <h1>"The bulletin"</h1>
      <p>"Every listing, withdrawal and restoration, newest first."</p>
    </hgroup>
  </header>
  <div class="columns">
    <div class="wide stack">
      if @news.items.is_empty() {
        <p class="empty">"The bureau hasn't announced anything yet."</p>
      }
      <ol class="list illustrated">
        for item in @news.items { <NewsItem item={item}/> }
      </ol>
      <div class="row">
        if before is not none { <a href="/bulletin">"Newest notices"</a> }
        if @news.older is some(older) {
          <a href="/bulletin?before={older}" class="end">"Older notices"</a>
        }
      </div>
    </div>
    if not @finders.is_empty() { <TopFinders finders={@finders}/> }
  </div>
}

view NewsItem(item: Item) {
  live features = item.stamp.features

  <li>
    <sketch.Thumbnail features={@features}/>
    <div>
      <h3><NumberLink number={item.stamp.number}/>" · {@features.title()}"</h3>
      <p class="written">
        {
          reason_for(item.event)
            else "{@features.particulars()}. Found by {names.shown(item.stamp.finder)}."
        }
      </p>
      <p
        class="status"
        class.danger={item.event is :withdrawn(_)}
        class.success={item.event is not :withdrawn(_)}
      >
        "{past_tense(item.event)} on {locale.moment_date(item.at)}"
      </p>
    </div>
  </li>
}

view TopFinders(finders: List<Finder>) {
  <aside class="card">
    <h2>"Leading finders"</h2>
    <ol class="list">
      for i, finder in finders key i {
        <li>
          <div>{names.shown(finder.name)}</div>
          <span class="muted">{finder.entry_count.with_noun("entry", "entries")}</span>
        </li>
      }
    </ol>
  </aside>
}
