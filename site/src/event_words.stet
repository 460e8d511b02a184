// How a notice is worded, in an entry's history and in the bulletin.
import ../../src/state { Event }

pub fn past_tense(event: Event) -> Text {
  match event {
    :listed => "Listed"
    :withdrawn(_) => "Withdrawn"
    :restored(_) => "Restored"
  }
}

pub fn reason_for(event: Event) -> Text? {
  match event {
    :listed => none
    :withdrawn(withdrawal) => withdrawal.reason
    :restored(reason) => reason
  }
}
