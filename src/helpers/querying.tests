// Sending, canceling and answering queries, and reading a report's record.
import calls { Seen }
import server/scenarios { TestClient }
import ../../share/features { Features }
import ../answers
import ../queries
import ../records { RecordVersion }
import ../state { Message }

// What this person's screen would send with a button, if it were drawn now.
pub fn seen_by(reader: TestClient, id: Int) -> Seen<RecordVersion> {
  Seen.of(reader.send(Server.records.of(id)).version)
}

pub fn ask_about(cataloger: TestClient, id: Int, message: Message) {
  cataloger.send(Server.queries.ask(seen_by(cataloger, id), none, message))
}

pub fn propose_correction(cataloger: TestClient, id: Int, corrected: Features) {
  cataloger.send(Server.queries.ask(seen_by(cataloger, id), corrected, "Look again"))
}

pub fn cancel_query(cataloger: TestClient, id: Int) {
  cataloger.send(Server.queries.cancel(seen_by(cataloger, id)))
}

pub fn answer_with(collector: TestClient, id: Int, message: Message) {
  collector.send(Server.answers.answer(seen_by(collector, id), message))
}

pub fn agree_to(collector: TestClient, id: Int) {
  collector.send(Server.answers.agree(seen_by(collector, id), none))
}

pub fn say_no_to(collector: TestClient, id: Int) {
  collector.send(Server.answers.say_no(seen_by(collector, id), none))
}

pub fn read_record(reader: TestClient, id: Int) -> List<Text> {
  reader.send(Server.records.of(id)).turns.map(turn => match turn.act {
    :asked(message) => "{turn.name} asked: {message}"
    :answered(message) => "{turn.name} answered: {message}"
    :proposed(message, _) => "{turn.name} proposed: {message}"
    :agreed(message) => "{turn.name} agreed: {message else "-"}"
    :said_no(message) => "{turn.name} said no: {message else "-"}"
    :canceled => "{turn.name} canceled"
  })
}
