// Shares the listener's connections among the people who sign in, so that nobody can crowd out a
// clerk. The listener's own limit is for each address, and behind a tunnel there's only one.
import ./access { Caller, Role }

pub shared port Seats = Seating { take_seat, release }

// A connection holds one from its sign-in until it ends.
pub unique type Seat { id: Int } cleanup Seats.release(id)

pub type Seating { capacity: Size, owners: Map<Int, Text> = Map(), next_id: Int = 0 }

pub fn Seating.new(capacity: Size) -> Seating { Seating { capacity } }

pub fn Seating.take_seat(edit self, caller: Caller) -> Seat? {
  held = @owners.count((_, owner) => owner == caller.name)
  if not has_room(@capacity, @owners.size, held, caller.role) { return none }

  @next_id += 1
  @owners[@next_id] = caller.name
  Seat { id: @next_id }
}

pub fn Seating.release(edit self, id: Int) { @owners.swap_remove(id) }

// Whether someone who holds `held` of the seats that are taken may have another. They have to hold
// fewer than are still free, and the last eighth is free only to clerks.
fn has_room(capacity: Size, taken: Size, held: Size, role: Role) -> Bool {
  // An interpreter never takes the last seat, and a clerk who has none can always have it.
  claim if result and role is :interpreter { taken + 1 < capacity }
  claim if role is :clerk and held == 0 and taken < capacity { result }

  // Nobody gets more than half, rounded up, and nobody is refused a seat in the first third.
  claim if result and held <= taken { 2 * held < capacity }
  claim if held <= taken and 3 * (taken + 1) <= capacity { result }

  reserved = if role is :clerk { 0 } else { capacity.ceil_div(8) }
  held < capacity - reserved - taken
}
