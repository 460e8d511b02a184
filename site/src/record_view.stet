// A report's record, which its collector and the catalogers both read.
import locale
import ../../share/features { Feature }
import ../../share/names
import ../../src/records { Record, ShownTurn }
import ../../src/state { Act, Correction, Message }

pub view RecordView(record: Record) {
  live first = record.first_sent

  <div class="record">
    <p class="first-sent muted">"First sent as {@first.title()} · {@first.particulars()}"</p>
    if record.turns.last() is some(last) {
      <ol>
        for i, turn in record.turns key i { <TurnRow turn={turn}/> }
      </ol>
      if last.act is :asked(_) | :proposed(_, _) and record.progress is not :needs_answer {
        <p class="muted">"That query closed without an answer."</p>
      }
    }
  </div>
}

view TurnRow(turn: ShownTurn) {
  <li>
    <p>
      <b>"{names.shown(turn.name)} {past_tense(turn.act)}"</b>
      <span class="muted">" · {locale.date_time(turn.at)}"</span>
    </p>
    if message_in(turn.act) is some(message) { <p class="written">{message}</p> }
    if turn.act is :proposed(_, correction) { <Changes correction={correction}/> }
  </li>
}

fn past_tense(act: Act) -> Text {
  match act {
    :asked(_) => "asked"
    :proposed(_, _) => "proposed a correction"
    :canceled => "canceled the query"
    :answered(_) => "answered"
    :agreed(_) => "agreed"
    :said_no(_) => "said no"
  }
}

fn message_in(act: Act) -> Message? {
  match act {
    :asked(message) | :proposed(message, _) | :answered(message) => message
    :agreed(message) | :said_no(message) => message
    :canceled => none
  }
}

// This goes by how each feature is written, so it shows a design that's only respelled too.
pub view Changes(correction: Correction) {
  for feature in Feature.all {
    (before, after) = (correction.before.describe(feature), correction.after.describe(feature))
    if before != after {
      <p class="change">
        <span class="muted">"{feature.label}: from "</span>
        {before}
        <span class="muted">" to "</span>
        <mark>{after}</mark>
      </p>
    }
  }
}
