// Shares the listener's connections among the people who sign in, so that nobody can crowd out a
// clerk. The listener's own limit is for each address, and behind a tunnel there's only one.
import net
import ./access { Caller, Role }

pub shared port Seats = Seating { take_seat }

// A connection holds a seat from its sign-in until its socket is closed. That may be seconds after
// its last reply, since the listener waits for a caller who is still sending.
pub type Seating { capacity: Size, taken: List<Seat> = [] }

data Seat { socket: net.ConnId, owner: Text }

pub fn Seating.new(capacity: Size) -> Seating { Seating { capacity } }

// Returns false if there's no room for this caller.
pub fn Seating.take_seat(edit self, caller: Caller, socket: net.ConnId) -> Bool {
  @taken.retain(seat => Net.is_open(seat.socket))
  held = @taken.count(seat => seat.owner == caller.name)
  if not has_room(@capacity, @taken.size, held, caller.role) { return false }

  @taken.push(Seat { socket, owner: caller.name })
  true
}

// Whether someone who holds `held` of the seats that are taken may have another. They have to hold
// fewer than are still free, and the last eighth is free only to clerks.
fn has_room(capacity: Size, taken: Size, held: Size, role: Role) -> Bool {
  // An interpreter never takes the last seat, and a clerk who has none can always have it.
  claim if result and role is :interpreter { taken + 1 < capacity }
  claim if role is :clerk and held == 0 and taken < capacity { result }

  // Nobody gets more than half, rounded up, and nobody is refused a seat in the first third.
  claim if result and held <= taken { 2 * held < capacity }
  claim if held <= taken and 3 * (taken + 1) <= capacity { result }

  reserved = if role is :clerk { 0 } else { capacity.ceil_div(8) }
  held < capacity - reserved - taken
}
