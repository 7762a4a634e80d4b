// The words in which claims speak of a State. None of this is ever run.
part of state

// ## A valid state
//
// These are true of every State that's saved, so a mutation's claim may suppose them.

spec fn State.has_approved_drivers(self) -> Bool {
  every id: Text {
    if @seats.row(id)?.post == :driver { @drivers.row(id) == :approved }
  }
}

pub spec fn State.is_valid(self) -> Bool { @has_valid_seats() and @has_valid_standbys() }

pub spec fn State.has_valid_seats(self) -> Bool { @has_one_to_a_seat() and @has_seats_in_boats() }

pub spec fn State.has_one_to_a_seat(self) -> Bool {
  every id: Text {
    every other_id: Text {
      if id != other_id and @seats.row(id) is some(seat) and @seats.row(other_id) is some(other) {
        seat.boat_id != other.boat_id or seat.post != other.post
      }
    }
  }
}

pub spec fn State.has_seats_in_boats(self) -> Bool {
  every id: Text {
    if @seats.row(id) is some(seat) { @boats.row(seat.boat_id) is not none }
  }
}

pub spec fn State.has_valid_standbys(self) -> Bool {
  every id: Text {
    if @standbys.row(id) is some(standby) {
      @seats.row(id) is none and (standby.offer is :help or @drivers.row(id) == :approved)
    }
  }
}

pub spec fn State.has_given_numbers(self) -> Bool {
  every number: Int { @entries.row(number) is none or number < @next_number }
}

pub proof fn a_new_state_is_valid() {
  spec db = State {}
  claim db.has_approved_drivers() and db.has_valid_seats() and db.has_given_numbers()
  claim db.has_valid_standbys()
}

// ## Sign-ups

pub spec fn State.has_no_sign_ups(self) -> Bool {
  (every number: Int { @entries.row(number) is none })
    and every id: Text { @seats.row(id) is none and @standbys.row(id) is none }
}

pub spec fn State.is_filled(self, boat_id: Str, post: Post) -> Bool {
  any id: Text {
    @seats.row(id) is some(seat) and seat.boat_id == boat_id and seat.post == post
  }
}

pub spec fn State.has_offered(self, id: Str, post: Post) -> Bool {
  @standbys.row(id) is some(standby) and (post is :helper or standby.offer is :drive)
}

pub spec fn State.has_nobody_before(self, standby: Standby, post: Post) -> Bool {
  every id: Text {
    if @standbys.row(id) is some(other) { not other.goes_before(standby, post) }
  }
}

// That seat is all that its boat lacks, and someone suitable stands by.
pub spec fn State.is_fillable(self, boat_id: Str, post: Post) -> Bool {
  @boats.row(boat_id) is not none
    and not @is_filled(boat_id, post)
    and @is_filled(boat_id, post.other())
    and any id: Text { @has_offered(id, post) }
}

pub spec fn State.has_fillable_seat(self) -> Bool {
  any boat_id: Text {
    any post: Post { @is_fillable(boat_id, post) }
  }
}

pub spec fn State.has_no_new_gap(self, was: State) -> Bool {
  every boat_id: Text {
    every post: Post {
      if @is_fillable(boat_id, post) { was.is_fillable(boat_id, post) }
    }
  }
}

// ## What a change leaves alone

pub spec fn State.differs_only_in_seats(self, was: State) -> Bool {
  identical(self, State { ..was, seats: @seats })
}

pub spec fn State.differs_only_in_crews(self, was: State) -> Bool {
  identical(self, State { ..was, seats: @seats, standbys: @standbys, next_number: @next_number })
    and @next_number >= was.next_number
}

pub spec fn State.differs_only_in_sign_ups(self, was: State) -> Bool {
  identical(self, State {
    ..was,
    seats: @seats,
    standbys: @standbys,
    drivers: @drivers,
    entries: @entries,
  })
}
