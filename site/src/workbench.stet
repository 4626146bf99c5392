// The map, the lists that the ranger works through, and joining by hand.
import calls
import widgets/tabs
import ../../share/animals { Animal }
import ../../share/matching
import ../../src/survey { Survey }
import ../../src/trails
import ./animal_card { AnimalCard, announce_join }
import ./scope { Scope }
import ./suggestions { KeptApart, SuggestionCard }
import ./survey_map { SurveyMap, spotlight }

pub table Pile | label: Str  | if_empty: Str {
  suggested    | "Suggested" | "Reports that look like one animal will be offered here."
  trails       | "Trails"    | "No reports have been joined here yet."
  single       | "Single"    | "There are no single reports here."
}

pub view Workbench(found: Survey, in_view: Scope, edit pile: Pile) {
  live newest_first = found.animals.filter(animal => in_view.has(animal)).reversed()
  live offers =
    groups_on_offer(found).filter(parts => parts.any(part => in_view.has(part))).reversed()

  // Ticks last through a change of tab, so that a single report can be joined to a trail.
  var ticked = Set<Int>()
  live chosen = found.animals.filter(animal => @ticked.has(animal.id()))

  fn size_of(which: Pile) -> Int {
    if which is :suggested { return @offers.size }
    @newest_first.count(animal => pile_of(animal) == which)
  }

  <div class="desk">
    <SurveyMap animals={@newest_first} offers={@offers}/>
    <div class="stack" on.pointerleave={spotlight([])} on.focusout={spotlight([])}>
      <tabs.Tabs
        id="piles"
        aria-label="Lists"
        items={Pile.all}
        selected={@pile}
        on.select={@pile = value}
      >
        view label(which) { "{which.label} ({size_of(which)})" }
      </tabs.Tabs>
      <tabs.Panel id="piles">
        if size_of(@pile) == 0 { <p class="empty">{@pile.if_empty}</p> }
        <ul class="cards" tabindex="-1">
          if @pile is :suggested {
            for parts in @offers key parts[0].id() { <SuggestionCard parts={parts}/> }
          }
          for animal in @newest_first if pile_of(animal) == @pile key animal.id() {
            <AnimalCard
              animal={animal}
              is_ticked={@ticked.has(animal.id())}
              on.tick={
                if value {
                  _ = @ticked.add(animal.id())
                } else {
                  _ = @ticked.swap_remove(animal.id())
                }
              }
            />
          }
        </ul>
      </tabs.Panel>
      if @pile is :suggested and not found.separations.is_empty() {
        <KeptApart separations={found.separations}/>
      }
      if not @chosen.is_empty() { <JoinBar parts={@chosen} on.done={@ticked = Set()}/> }
    </div>
  </div>
}

fn groups_on_offer(found: Survey) -> List<List<Animal>> {
  var by_id = Map.of(found.animals, animal => (animal.id(), animal))
  found.suggestions.map(ids => ids.filter_map(id => by_id.swap_remove(id)))
}

fn pile_of(animal: Animal) -> Pile {
  if animal.trail is none { :single } else { :trails }
}

view JoinBar(parts: List<Animal>, on.done) {
  live decision = calls.deciding_on(parts)
  live refusal = animals.why_not_one(parts)

  fn join() {
    count = parts.size
    announce_join(await Server.trails.join(@decision.seen), count)
    await on.done()
  }

  <div class="card join-bar">
    <p role="status">
      <b>"{parts.size} chosen. "</b>
      {@refusal else matching.doubt_about(parts.flat_map(animal => animal.tracks)) else ""}
    </p>
    <button class="ghost" on.click={on.done()}>"Clear"</button>
    <button class="primary" disabled={@refusal is not none} on.click={await join()}>
      "Join the chosen"
    </button>
  </div>
}
