// A route's holds, and all that has happened to them. A hold's place is worked out from the record
// of changes, so none can move without one.
import ../share/sequences { HoldNumber, max_holds }
import ../share/spots { PlacedHold, Spot }

pub type Note = Text where it.char_count() <= 1_000, "Keep this to 1,000 characters."

// Puts a hold somewhere, or takes it off if `to` is none. One that's only turned keeps its spot,
// and has still changed.
pub data Change { hold: HoldNumber, to: Spot?, note: Note, setter_id: Text, at: Moment }

// Hold 1 began at the first of `first_spots`.
pub data Wall { first_spots: List<Spot>, changes: List<Change> = [] }
  where first_spots.size <= max_holds

// A version of a wall is the number of changes that had been made to it.
pub type Version = Size

pub fn Wall.version(self) -> Version { @changes.size }

// Where a hold was in some version, or none if it wasn't on the wall.
pub fn Wall.spot_in(self, version: Version, hold: HoldNumber) -> Spot? {
  require version <= @version()

  // A hold is where it began until it's changed, and then where its latest change put it.
  claim if every i in 0..version { @changes[i].hold != hold } {
    result == @first_spots.get(hold - 1)
  }

  claim every i in 0..version {
    if @changes[i].hold == hold and (every j in i + 1..version { @changes[j].hold != hold }) {
      result == @changes[i].to
    }
  }

  latest = @changes[..version].find_last_where(change => change.hold == hold)
  if latest is some(at) { @changes[at].to } else { @first_spots.get(hold - 1) }
}

pub fn Wall.spot(self, hold: HoldNumber) -> Spot? { @spot_in(@version(), hold) }

// The holds that are on the wall now.
pub fn Wall.holds(self) -> List<PlacedHold> {
  claim every hold: PlacedHold { result.has(hold) == (@spot(hold.number) == hold.spot) }

  var placed = List<PlacedHold>()
  for number in 1..=max_holds {
    invariant every hold: PlacedHold {
      placed.has(hold) == (hold.number < number and @spot(hold.number) == hold.spot)
    }

    if @spot(number) is some(spot) { placed.push(PlacedHold { number, spot }) }
  }

  placed
}

// The number for a hold that's added, or none if they've run out. One that was taken off keeps its
// number, so that a number always means the same hold.
pub fn Wall.next_number(self) -> HoldNumber? {
  claim if result is some(number) {
    number > @first_spots.size and every change in @changes { number > change.hold }
  }

  highest = @changes.map(change => Int(change.hold)).max() else 0
  HoldNumber.of(max(highest, @first_spots.size) + 1)
}

// The first of these holds that wasn't on the wall in some version.
pub fn Wall.first_missing(self, version: Version, holds: [HoldNumber]) -> HoldNumber? {
  require version <= @version()
  claim (result is none) == (every hold in holds { @spot_in(version, hold) is not none })

  holds.first_where(hold => @spot_in(version, hold) is none)
}

// The version since which none of these holds has changed.
pub fn Wall.settled_since(self, holds: [HoldNumber]) -> Version {
  if @changes.find_last_where(change => holds.has(change.hold)) is some(at) { at + 1 } else { 0 }
}

// Whether a climb on these holds, made on some version of the wall, counts for the wall as it is.
pub fn Wall.still_counts(self, version: Version, holds: [HoldNumber]) -> Bool {
  // It counts unless a hold that it used has changed since.
  claim result == (every i in version..@changes.size { not holds.has(@changes[i].hold) })

  version >= @settled_since(holds)
}

// Which of these holds have changed since some version, in the order of their numbers.
pub fn Wall.changed_since(self, version: Version, holds: [HoldNumber]) -> List<HoldNumber> {
  claim every hold: HoldNumber {
    result.has(hold)
      == (holds.has(hold) and any i in version..@changes.size { @changes[i].hold == hold })
  }

  Set.of(holds).keys().filter(hold => not @still_counts(version, [hold])).sorted()
}

// Nobody is told that a climb still works when one of its holds is somewhere else now.
pub proof fn counted_holds_are_in_place(wall: Wall, version: Version, holds: [HoldNumber]) {
  require version <= wall.version()
  claim if wall.still_counts(version, holds) {
    every hold in holds { wall.spot(hold) == wall.spot_in(version, hold) }
  }
}

// No later change, not even moving the hold back, makes a climb count again.
pub proof fn never_counts_again(wall: Wall, later: Wall, version: Version, holds: [HoldNumber]) {
  require later.continues(wall)
  claim if later.still_counts(version, holds) { wall.still_counts(version, holds) }
}

// Whether this is the `earlier` wall, with perhaps more changes at the end of its record.
pub fn Wall.continues(self, earlier: Wall) -> Bool {
  @first_spots == earlier.first_spots
    and earlier.changes.size <= @changes.size
    and @changes[..earlier.changes.size] == earlier.changes
}
