// Where a collector answers the query that's at the end of their report's record.
import calls
import ../../src/answers
import ../../src/records { Record }
import ../../src/state { Message }
import ./comparison { VerdictCallout }

// This stays while no query is open, so that it notices one that has taken another's place.
pub view AnswerForm(record: Record) {
  live decision = calls.deciding_on(record.version)

  fn decide(agrees: Bool, message: Message?) {
    if agrees {
      await Server.answers.agree(@decision.seen, message)
    } else {
      await Server.answers.say_no(@decision.seen, message)
    }
  }

  if record.if_agreed is some(verdict) {
    // allow(unchecked-edit): the message starts blank, and replaces nothing.
    <form class="card" on.submit={await decide(form)}>
      <h2>"If you agree"</h2>
      <p class="muted">
        "Your report gets the features marked above, and keeps its place in line."
      </p>
      <VerdictCallout verdict={verdict}/>
      <label>"A message (optional)" <textarea name="message" rows="2"></textarea></label>
      <div class="row">
        <button class="primary" name="agrees" value="true">"Agree"</button>
        <button name="agrees" value="false">"Say no"</button>
      </div>
    </form>
  } else if record.progress is :needs_answer {
    <form class="card" on.submit={await Server.answers.answer(@decision.seen, form)}>
      <label>"Your answer" <textarea name="message" rows="3"></textarea></label>
      <div class="row"><button class="primary">"Send answer"</button></div>
    </form>
  }
}
