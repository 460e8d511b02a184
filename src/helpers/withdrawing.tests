// Looking up, withdrawing and restoring a published entry.
import calls { Seen }
import server/scenarios { TestClient, anonymous }
import ../catalog { Details }
import ../entries

pub fn look_up(label: Str) -> Details { anonymous().send(Server.catalog.details(label)) }

pub fn withdraw_entry(cataloger: TestClient, label: Str, see: Text? = none) {
  cataloger.send(Server.entries.withdraw(Seen.of(look_up(label).version), "A fake.", see))
}

pub fn restore_entry(cataloger: TestClient, label: Str) {
  cataloger.send(Server.entries.restore(Seen.of(look_up(label).version), "It's genuine."))
}
