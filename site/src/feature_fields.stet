// The controls with which a stamp is described.
import text_search
import widgets/combobox
import ../../share/face_value
import ../../share/features { Paper, Watermark }
import ../../share/names
import ../../share/perforation { Gauge, gauge_label, max_gauge, min_gauge }
import ./sketch

// This takes the parts of a Description one by one, since Identify keeps each in its address.
// `listed` has the designs to suggest.
pub view FeatureFields(
  edit design: Text,
  edit face: Text,
  edit paper: Paper,
  edit watermark: Watermark,
  edit across: Int,
  edit down: Int,
  listed: List<Text>,
) {
  <DesignField design={edit @design} listed={listed}/>
  <ValueField typed={edit @face}/>
  <PaperField paper={edit @paper}/>
  <WatermarkField watermark={edit @watermark}/>
  <PerforationField across={edit @across} down={edit @down}/>
}

view DesignField(edit design: Text, listed: List<Text>) {
  live matching = listed.filter(name => text_search.contains(name, @design))

  <div>
    <label for="design">"Design"</label>
    <combobox.Combobox
      id="design"
      placeholder="What does it show?"
      maxlength="60"
      text={names.plain(@design)}
      options={@matching[..min(@matching.size, 50)]}
      no_options=""
      on.input={@design = value}
      on.pick={@design = value}
    >
      view row(name) { {names.shown(name)} }
    </combobox.Combobox>
  </div>
}

view ValueField(edit typed: Text) {
  live is_unclear = not @typed.is_blank() and face_value.parse(@typed) is none

  <div>
    <label for="face-value">"Face value"</label>
    <input id="face-value" value={edit @typed} placeholder="5c or $2.50" autocomplete="off"/>
    if @is_unclear { <small class="warning">"Write it as 5c or $2.50."</small> }
  </div>
}

view PaperField(edit paper: Paper) {
  <fieldset>
    <legend>"Paper"</legend>
    <div class="choices">
      for choice in Paper.all {
        <label>
          <input type="radio" name="paper" checked={@paper == choice} on.change={@paper = choice}/>
          {choice.label}
        </label>
      }
    </div>
    <small>"{@paper.hint}."</small>
  </fieldset>
}

view WatermarkField(edit watermark: Watermark) {
  <fieldset>
    <legend>"Watermark"</legend>
    <div class="choices">
      for choice in Watermark.all {
        <label>
          <input
            type="radio"
            name="watermark"
            checked={@watermark == choice}
            on.change={@watermark = choice}
          />
          <sketch.WatermarkIcon watermark={choice}/>
          {choice.label}
        </label>
      }
    </div>
    <small>"Lay the stamp face down on something black to see it."</small>
  </fieldset>
}

view PerforationField(edit across: Int, edit down: Int) {
  <fieldset>
    <legend>"Perforation"</legend>
    <div class="pair">
      <GaugeField label="Along the top" gauge={edit @across}/>
      <GaugeField label="Down the side" gauge={edit @down}/>
    </div>
    <small>"Count the holes in 2 cm, to the nearest half."</small>
  </fieldset>
}

// Any number that isn't a Gauge means no holes.
view GaugeField(label: Str, edit gauge: Int) {
  <label>
    <span class="muted">{label}</span>
    <select value={Int(Gauge.of(@gauge) else 0)} on.change={@gauge = value}>
      <option value="0">"No holes"</option>
      for choice in min_gauge..=max_gauge {
        <option value="{choice}">{gauge_label(Gauge.of(choice))}</option>
      }
    </select>
  </label>
}
