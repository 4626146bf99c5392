// The estimated count, by species and by spell. Each figure is also a filter.
import icons { Icon }
import ../../share/animals { Animal }
import ../../share/answers { Species }
import ../../share/snow_clock { Spell }
import ./footprints { Footprint }
import ./scope { Scope }
import ./wording

pub view Counts(animals: [Animal], in_view: Scope, on.choose: Species?) {
  live total = in_view.animal_count(animals)

  <div class="counts">
    <p class="estimate" role="status">
      // A new key plays its animation again.
      <b key={@total}>"{@total} "</b>
      <span>
        if @total == 1 { "animal " } else { "animals " }
        <small>"estimated from {wording.reports(in_view.report_count(animals))}"</small>
      </span>
    </p>
    <div class="tallies" role="group" aria-label="Species">
      for species in Species.all if species != :unknown {
        count = Scope { ..in_view, species }.animal_count(animals)
        is_chosen = in_view.species == species
        <button
          class="ghost"
          aria-label="{species.label}: {count}"
          aria-pressed={is_chosen}
          on.click={on.choose(if is_chosen { none } else { species })}
        >
          <Footprint species={species}/>
          <span><b>"{count}"</b><small>{species.label}</small></span>
        </button>
      }
    </div>
  </div>
}

// The spells, newest first, with a snowflake for the snowfall between each two.
pub view SnowClock(spells: [Spell], animals: [Animal], in_view: Scope, on.choose: Int?) {
  <div class="snow-clock" role="group" aria-label="When the prints were made">
    <SpellButton
      label="All winter"
      count={Scope { ..in_view, spell: none }.animal_count(animals)}
      aria-pressed={in_view.spell is none}
      on.click={on.choose(none)}
    />
    for position, spell in reverse spells key position {
      <SpellButton
        label={wording.age(spell)}
        count={Scope { ..in_view, spell }.animal_count(animals)}
        aria-pressed={in_view.spell == spell}
        on.click={on.choose(position)}
      />
      if position > 0 {
        <span class="snowfall"><Icon name={icons.snowflake}/></span>
      }
    }
  </div>
}

view SpellButton(label: Str, count: Int, ...button) {
  <button aria-label="{label}: {count}" ...>{label}<b>"{count}"</b></button>
}
