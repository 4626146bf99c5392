// Where the ranger records each snowfall.
import icons { Icon }
import locale
import widgets/dialog
import ../../share/snow_clock { Snowfall }
import ../../src/snowfalls
import ./layout { Field, RangerShell }
import ./wording

view SnowfallsScreen() at "/snowfalls" in RangerShell {
  live recorded = await Server.snowfalls.list()

  <title>"Snowfalls"</title>
  <main class="flow narrow">
    <hgroup>
      <h1>"Snowfalls"</h1>
      <p>
        "Snow is the survey's clock. Clean prints are newer than the last snowfall, and snowed-in prints are older. Record one late, and the reports are dated again."
      </p>
    </hgroup>
    <form
      class="card"
      key={1}
      on.submit={
        await Server.snowfalls.record(form)
        form.reset()
      }
    >
      <div class="field-pairs">
        <Field label="It began" name="began" type="datetime-local" required/>
        <Field label="It stopped" name="stopped" type="datetime-local" required/>
      </div>
      <button class="primary"><Icon name={icons.snowflake}/>"Record snowfall"</button>
    </form>
    if @recorded.is_empty() {
      <p class="empty">"No snowfall is recorded yet, so all clean prints seem the same age."</p>
    }
    <ul class="list" tabindex="-1">
      for snowfall in @recorded key snowfall.began.ms() { <SnowfallRow snowfall={snowfall}/> }
    </ul>
  </main>
}

view SnowfallRow(snowfall: Snowfall) {
  live stopped = wording.day_and_time(snowfall.stopped)

  fn delete() {
    detail = "The reports will be dated again. Trails that you've joined stay as they are."
    if await dialog.confirm(
      "Delete this snowfall?",
      detail,
      accept: "Delete it",
      is_destructive: true,
    ) {
      await Server.snowfalls.delete(snowfall.began, snowfall.stopped)
    }
  }

  <li>
    <Icon name={icons.cloud_snow}/>
    <div>
      <b>"Stopped {@stopped}"</b>
      <small>
        "Began {locale.date_time(snowfall.began)}, and fell for {locale.duration(snowfall.stopped - snowfall.began)}"
      </small>
    </div>
    <button class="ghost" aria-label="Delete the snowfall of {@stopped}" on.click={await delete()}>
      "Delete"
    </button>
  </li>
}
