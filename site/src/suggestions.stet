// The matches that are on offer, and those that the ranger has turned down.
import calls
import icons { Icon }
import locale
import ../../share/animals { Animal }
import ../../src/survey { Separation }
import ../../src/trails
import ./animal_card { TracksCard, announce_join }
import ./wording

pub view SuggestionCard(parts: List<Animal>) {
  live decision = calls.deciding_on(parts)
  live tracks = parts.flat_map(animal => animal.tracks)
  live listed = report_list(@tracks.map(track => track.number))

  fn join() {
    count = parts.size
    announce_join(await Server.trails.join(@decision.seen), count)
  }

  <TracksCard
    title="{wording.reports(@tracks.size)}, one {parts[0].species().name}?"
    tracks={@tracks}
  >
    view controls() {
      <button
        class="ghost"
        aria-label="Keep apart {@listed}"
        on.click={await Server.trails.keep_apart(@decision.seen)}
      >
        "Keep apart"
      </button>
      <button class="primary" aria-label="Join {@listed}" on.click={await join()}>
        <Icon name={icons.link}/>"Join"
      </button>
    }
    view beside(track) {
      if track.standing is :in_trail(trail) { <span class="badge">{trail.name()}</span> }
    }
  </TracksCard>
}

pub view KeptApart(separations: [Separation]) {
  <details>
    <summary>"Kept apart ({separations.size})"</summary>
    <ul class="list" tabindex="-1">
      for separation in separations {
        listed = report_list(separation.numbers)
        <li>
          <div>"Not all one animal: {listed}"</div>
          <button
            class="small"
            aria-label="Offer again {listed}"
            on.click={await Server.trails.offer_again(separation.id)}
          >
            "Offer again"
          </button>
        </li>
      }
    </ul>
  </details>
}

fn report_list(numbers: [Int]) -> Text {
  "reports {locale.list(numbers.sorted().map(number => "{number}"))}"
}
