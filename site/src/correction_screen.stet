// One report, with the walker's answers beside the ranger's.
import editing { Draft }
import icons { Icon }
import locale
import widgets/toasts
import ../../share/answers { Answers, Heading, Prints, Species }
import ../../share/valley { Marker }
import ../../src/corrections { Comparison }
import ./footprints { Footprint }
import ./layout { RangerShell }
import ./wording

view CorrectionScreen(number: Int) at "/reports/{number}" in RangerShell {
  live comparison = await Server.corrections.compare(number)
  live track = @comparison.track

  <title>"Report {number}"</title>
  <main class="flow">
    <header>
      <hgroup>
        <h1>"Report {number}: {@track.answers.title()}"</h1>
        <p>"Seen by {@track.reporter} on {locale.date_time(@track.seen_at)}"</p>
      </hgroup>
      <span class="badge">{wording.age(@track.age)}</span>
      <span class="badge primary">{wording.standing(@track.standing)}</span>
    </header>
    <div class="comparison">
      <Original reporter={@track.reporter} answers={@comparison.original}/>
      <CorrectionForm comparison={@comparison}/>
    </div>
  </main>
}

view Original(reporter: Str, answers: Answers) {
  <div class="card stack original">
    <h2>"What {reporter} said"</h2>
    <Footprint species={answers.species}/>
    <dl>
      <dt>"Species"</dt><dd>{answers.species.label}</dd>
      <dt>"Marker"</dt><dd>{answers.marker.label()}</dd>
      <dt>"Heading"</dt><dd>{answers.heading.label}</dd>
      <dt>"Prints"</dt><dd>{answers.prints.label}</dd>
    </dl>
    <p class="muted"><Icon name={icons.lock}/>" These answers never change."</p>
  </div>
}

view CorrectionForm(comparison: Comparison) {
  var draft = Draft.of(comparison.reading)

  <form
    class="card"
    edits={edit @draft}
    key={comparison.track.number}
    on.submit={
      await Server.corrections.save(comparison.track.number, form)
      toasts.show("The correction is saved.", kind: :success)
    }
  >
    <h2>"What the survey goes by"</h2>
    <AnswerFields answers={edit @draft.answers}/>
    <label>
      <input type="checkbox" checked={edit @draft.is_set_aside}/>
      "Set it aside, so that it isn't counted"
    </label>
    <label>"Note for rangers" <textarea value={edit @draft.note}></textarea></label>
    if comparison.track.standing is :in_trail(trail) {
      <p class="muted">"If you change its species or set it aside, it leaves {trail.name()}."</p>
    }
    <footer>
      <button
        type="button"
        disabled={@draft.answers.value() == comparison.original}
        on.click={@draft.answers.set(comparison.original)}
      >
        "Use the walker's answers"
      </button>
      <button class="primary">"Save correction"</button>
    </footer>
  </form>
}

view AnswerFields(edit answers: Draft<Answers>) {
  <div class="field-pairs">
    <label>
      "Species"
      <select value={edit @answers.species}>
        for species in Species.all { <option value={species}>{species.label}</option> }
      </select>
    </label>
    <label>
      "Marker"
      <select value={edit @answers.marker}>
        for marker in Marker.all { <option value={marker}>{marker.label()}</option> }
      </select>
    </label>
    <label>
      "Heading"
      <select value={edit @answers.heading}>
        for heading in Heading.all { <option value={heading}>{heading.label}</option> }
      </select>
    </label>
    <label>
      "Prints"
      <select value={edit @answers.prints}>
        for prints in Prints.all { <option value={prints}>{prints.label}</option> }
      </select>
    </label>
  </div>
}
