// What a cataloger can do from an entry's page.
import calls
import editing { Draft }
import widgets/dialog
import ../../src/catalog { Details, Stamp }
import ../../src/entries
import ./layout { Field }
import ./name_drafts { clean_design }
import ./reason_dialog { ReasonDialog }

type Tool = withdraw | restore | respell

pub view EntryTools(details: Details) {
  live decision = calls.deciding_on(details.version)
  live label = details.stamp.number.label()
  var open: Tool? = none

  <button class="ghost" on.click={@open = :respell}>"Tidy the name"</button>
  if details.stamp.withdrawal is none {
    <button on.click={@open = :withdraw}>"Withdraw"</button>
  } else {
    <button on.click={@open = :restore}>"Restore"</button>
  }
  match @open {
    some(:withdraw) => <ReasonDialog
      title="Withdraw No. {@label}?"
      hint="The number stays in the catalog, and everyone will be able to read your reason. That can't be edited later."
      verb="Withdraw it"
      on.close={@open = none}
      on.submit={
        await Server.entries.withdraw(@decision.seen, form)
        @open = none
      }
    >
      <Field label="Number to see instead (optional)" name="see" autocomplete="off"/>
    </ReasonDialog>
    some(:restore) => <ReasonDialog
      title="Restore No. {@label}?"
      hint="Your reason is added to its public history, after the withdrawal."
      verb="Restore it"
      on.close={@open = none}
      on.submit={
        await Server.entries.restore(@decision.seen, form)
        @open = none
      }
    />
    some(:respell) => <SpellingDialog stamp={details.stamp} on.close={@open = none}/>
    none => {}
  }
}

view SpellingDialog(stamp: Stamp, on.close) {
  var draft = Draft.of(stamp.features.design).preset(clean_design)

  <dialog.Dialog aria-label="Tidy the design's name" on.close={on.close()}>
    <form
      edits={edit @draft}
      key={stamp.number.label()}
      on.submit={
        await Server.entries.respell(stamp.number, form)
        on.close()
      }
    >
      <h2>"Tidy the design's name"</h2>
      <p class="muted">
        "Change its capitals, accents, spaces or punctuation, for every entry that has it."
      </p>
      <Field label="Name" value={edit @draft} on.input={clean_design(edit @draft)} autofocus/>
      <footer>
        <button type="button" on.click={on.close()}>"Cancel"</button>
        <button class="primary">"Save"</button>
      </footer>
    </form>
  </dialog.Dialog>
}
