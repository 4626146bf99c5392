// The ranger's record of when it snowed. A report's age is worked out from these whenever it's
// read, so recording one late puts the earlier reports right too.
import calls
import server/backend { Staff, Tx }
import ../share/snow_clock { Snowfall }
import ./access
import ./state { State }

// Anything longer is a mistyped date.
const longest_snowfall = 14 * 24h

// The newest comes first.
export query list(ranger: Staff, db: State) -> List<Snowfall> {
  access.snowfalls(db, ranger).reversed()
}

export mutation record(ranger: Staff, edit db: State, edit tx: Tx, began: Moment, stopped: Moment) {
  if stopped <= began {
    fail calls.invalid("The snow has to stop after it begins.", field: "stopped")
  }

  if stopped > tx.now {
    fail calls.invalid(
      "That's still to come. Record a snowfall once it has stopped.",
      field: "stopped",
    )
  }

  if began < stopped - longest_snowfall {
    fail calls.invalid("That's over two weeks of snow. Check the date.", field: "began")
  }

  snowfall = Snowfall { began, stopped }
  if access.snowfalls(db, ranger).any(other => other.overlaps(snowfall)) {
    fail calls.invalid("That overlaps a snowfall that's already recorded.")
  }

  db.snowfalls.put(began, snowfall)
}

// It takes both times, so a screen that's behind can't delete a snowfall that has replaced it.
export mutation delete(_ranger: Staff, edit db: State, began: Moment, stopped: Moment) {
  if db.snowfalls.get(began)?.stopped != stopped {
    fail calls.not_found("That snowfall has already been deleted.")
  }

  db.snowfalls.remove(began)
}
