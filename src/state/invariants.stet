// The tests that `State.invariants` makes of the rows that changed. Each invariant can be broken
// from either side, so it's tested from each.
part of state

fn drivers_stay_approved(before: State, after: State) -> Bool {
  after.seats.all_changes(before.seats, (id, _, _) => after.may_keep_seat(id))
    and after.drivers.all_changes(before.drivers, (id, was, _) => {
      was != :approved or after.may_keep_seat(id)
    })
}

fn State.may_keep_seat(self, member_id: Str) -> Bool {
  @seats.get(member_id)?.post != :driver or @drivers.get(member_id) == :approved
}

fn seats_stay_in_boats(before: State, after: State) -> Bool {
  after.seats.all_new_values(before.seats, seat => seat.boat_id, id => after.boats.has(id))
    and after.boats.all_changes(before.boats, (id, _, _) => {
      after.boats.has(id)
        or (after.holder(id, :driver) is none and after.holder(id, :helper) is none)
    })
}

fn standbys_stay_free(before: State, after: State) -> Bool {
  after.standbys.all_changes(before.standbys, (id, _, _) => after.may_stay_on_list(id))
    and after.seats.all_changes(before.seats, (id, _, _) => after.may_stay_on_list(id))
    and after.drivers.all_changes(before.drivers, (id, _, _) => after.may_stay_on_list(id))
}

fn State.may_stay_on_list(self, member_id: Str) -> Bool {
  standby = @standbys.get(member_id) else return true
  not @seats.has(member_id) and (standby.offer is :help or @drivers.get(member_id) == :approved)
}

fn numbers_stay_given(before: State, after: State) -> Bool {
  new_ones_given = after.entries.all_changes(before.entries, (number, was, _) => {
    was is not none or number < after.next_number
  })

  old_ones_given = after.next_number >= before.next_number
    or after.entries.all().keys().all(it => it < after.next_number)
  new_ones_given and old_ones_given
}
