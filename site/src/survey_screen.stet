// The ranger's main screen, where she joins reports and watches the count.
import icons { Icon }
import widgets/relative_time { RelativeTime }
import ../../share/answers { Species }
import ../../share/snow_clock
import ../../share/track { Track }
import ../../src/survey { Survey }
import ./counts { Counts, SnowClock }
import ./layout { RangerShell }
import ./scope { Scope }
import ./workbench { Pile, Workbench }
import ./wording

// The filters are in the address, so they're still set when she comes back from a report.
view SurveyScreen(
  winter: Int? = none,
  edit species: Species? = none,
  edit spell: Int? = none,
  edit pile: Pile = :suggested,
) at "/survey" in RangerShell {
  live found = await Server.survey.of_winter(winter)
  live spells = snow_clock.spells(@found.snowfalls)
  live in_view = Scope {
    species: @species,
    spell: if @spell is some(position) { @spells.get(position) } else { none },
  }

  <title>"Survey"</title>
  <main class="flow">
    <SurveyHeader found={@found}/>
    <div class="card overview">
      <Counts animals={@found.animals} in_view={@in_view} on.choose={@species = value}/>
      <SnowClock
        spells={@spells}
        animals={@found.animals}
        in_view={@in_view}
        on.choose={@spell = value}
      />
    </div>
    if not @found.unnamed.is_empty() { <Unnamed tracks={@found.unnamed}/> }
    <Undated count={@found.animals.sum(animal => animal.tracks.count(track => track.age is none))}/>
    <Workbench found={@found} in_view={@in_view} pile={edit @pile}/>
  </main>
}

fn winter_name(winter: Int) -> Text { "Winter {winter}–{((winter % 100 + 1) % 100).zero_pad(2)}" }

view SurveyHeader(found: Survey) {
  <header>
    <hgroup>
      <h1>"Rime Valley, {winter_name(found.winter)}"</h1>
      <p>
        if found.snowfalls.last() is some(latest) {
          "The last snow stopped " <RelativeTime at={latest.stopped} is_past={true}/> ". "
        } else {
          "No snowfall is recorded yet. "
        }
        "Only rangers can see this."
      </p>
    </hgroup>
    for other in found.winters if other != found.winter {
      <a class="button ghost" href="/survey?winter={other}">{winter_name(other)}</a>
    }
    <a class="button" href="/snowfalls"><Icon name={icons.snowflake}/>"Record a snowfall"</a>
  </header>
}

const most_links = 4

view Unnamed(tracks: [Track]) {
  <p class="alert warning">
    <span>
      "Not counted until you name the species: "
      for i, track in tracks if i < most_links {
        if i > 0 { ", " }
        <a href="/reports/{track.number}">
          "report {track.number} at {track.answers.marker.title}"
        </a>
      }
      if tracks.size > most_links { ", and {tracks.size - most_links} more" }
    </span>
  </p>
}

view Undated(count: Int) {
  if count == 0 { return }
  <p class="alert warning">
    <span>
      "{wording.reports(count)} of snowed-in prints can't be dated or matched until you "
      <a href="/snowfalls">"record that snowfall"</a>"."
    </span>
  </p>
}
