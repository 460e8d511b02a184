// The finds that are waiting for a cataloger.
import locale
import extra/data_table
import ../../share/names
import ../../src/inbox { Find }
import ../../src/numbering { Verdict }
import ./layout { Layout }
import ./stamp_parts { StampLine }

view DeskScreen() at "/desk" in Layout {
  live finds = await Server.inbox.finds()
  live columns = [
    data_table.column("stamp", "Stamp", has_data: false),
    data_table.column("standing", "Verdict", has_data: false),
    data_table.column("collector", "Reported by", has_data: false),
    data_table.column("sent", "Waiting since", has_data: false),
  ]
  live table = data_table.table(@finds, find => "{find.first.id}", @columns)
  live report_count = @finds.sum(find => find.report_count)

  <title>"The desk"</title>
  <header>
    <hgroup>
      <h1>"The cataloger's desk"</h1>
      <p>
        "{@finds.size.with_noun("find", "finds")} waiting, from {@report_count.with_noun("report", "reports")}"
      </p>
    </hgroup>
    <a class="button" href="/people">"People"</a>
    <a class="button" href="/identify">"Enter a stamp yourself"</a>
  </header>
  <data_table.Table table={@table} label="Finds" empty="The desk is clear." cell={Cell}/>
  <data_table.Footer table={@table}/>
}

view Cell(find: Find, field: Text) {
  match field {
    "stamp" => <StampLine features={find.first.features} href="/desk/{find.first.id}"/>
    "standing" => <span class="row">
      <VerdictBadge verdict={find.verdict}/>
      match find.progress {
        :needs_answer => <span class="badge warning">"Asked"</span>
        :has_answer => <span class="badge primary">"Answered"</span>
        :quiet => {}
      }
    </span>
    "collector" => <span>
      {names.shown(find.first.collector)}
      if find.report_count > 1 {
        <span class="muted">" and {find.report_count - 1} more"</span>
      }
    </span>
    else => "{locale.date_time(find.first.sent)}"
  }
}

view VerdictBadge(verdict: Verdict) {
  <span class="badge inked is-{verdict.standing.name}">
    match verdict.standing {
      :new_stamp => "New stamp"
      :new_variety => "New variety of No. {verdict.number.main}"
      :withdrawn => "Withdrawn No. {verdict.number.label()}"
      :listed => "Listed as No. {verdict.number.label()}"
    }
  </span>
}
