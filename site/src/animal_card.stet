// The card for a trail or a single report.
import calls
import icons { Icon }
import widgets/dialog
import widgets/toasts
import ../../share/animals { Animal }
import ../../share/matching
import ../../share/track { Track, Trail }
import ../../src/trails
import ./footprints { Footprint }
import ./survey_map { spotlight }
import ./wording

pub fn announce_join(trail: Trail, part_count: Int) {
  toasts.show("Joined as {trail.name()}. The count is down by {part_count - 1}.", kind: :success)
}

pub view AnimalCard(animal: Animal, is_ticked: Bool, on.tick: Bool) {
  live decision = calls.deciding_on(animal)
  live name = animal.trail?.name() else "{animal.species().label}, report {animal.id()}"

  fn separate(number: Int) {
    await Server.trails.separate(@decision.seen, number)
    toasts.show("Report {number} counts by itself again. The count is up by 1.")
  }

  fn break_up() {
    count = animal.tracks.size
    if await dialog.confirm(
      "Break up {@name}?",
      "Its reports will count as {count} animals.",
      accept: "Break it up",
    ) {
      await Server.trails.break_up(@decision.seen)
      toasts.show("The trail is broken up. The count is up by {count - 1}.")
    }
  }

  <TracksCard title={@name} tracks={animal.tracks}>
    view controls() {
      if animal.trail is not none {
        <button class="ghost" aria-label="Break up {@name}" on.click={await break_up()}>
          "Break up"
        </button>
      }
      <label>
        <input
          type="checkbox"
          aria-label="Choose {@name}"
          checked={is_ticked}
          on.change={on.tick(checked)}
        />
        "Choose"
      </label>
    }
    view beside(track) {
      if animal.trail is not none {
        <button
          class="small"
          aria-label="Separate report {track.number}"
          on.click={await separate(track.number)}
        >
          "Separate"
        </button>
      }
    }
  </TracksCard>
}

// `controls` goes beside the title, and `beside` at the end of each track's line.
pub view TracksCard(title: Str, tracks: [Track], controls: view(), beside: view(Track)) {
  <li class="card tracks-card" on.pointerenter={spotlight(tracks)} on.focusin={spotlight(tracks)}>
    <div class="top">
      if tracks.first() is some(first) { <Footprint species={first.answers.species}/> }
      <hgroup><h2>{title}</h2><p>{wording.ages(tracks)}</p></hgroup>
      <div class="row">controls()</div>
    </div>
    <ul>
      for track in matching.in_travel_order(tracks) {
        <li><TrackLine track={track}/>beside(track)</li>
      }
    </ul>
  </li>
}

view TrackLine(track: Track) {
  <span
    class="heading species-{track.answers.species.name}"
    style.rotate="{track.answers.heading.degrees else 0}deg"
  >
    if track.answers.heading is :unknown { "?" } else { <Icon name={icons.arrow_up}/> }
  </span>
  <div>
    <b>{track.answers.marker.label()}</b>" · {track.answers.details()}"
    <small>
      <a href="/reports/{track.number}">"Report {track.number}"</a>
      " by {track.reporter}, {wording.day_and_time(track.seen_at)}"
      if track.is_corrected { ", corrected" }
    </small>
  </div>
}
