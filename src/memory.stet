// Which commands may still be saved as memory fills up. New cards are the first to be refused, so
// that there's room left to reject work on the others.
import error
import server/config
import server/saved_state
import ./protocol { Command }

// The store gives its failures HTTP statuses, and this is its own for full memory.
const insufficient_storage = 507

pub type Allowance =
  | no_room     // It isn't saved.
  | until_full  // It's saved unless the store finds that memory is full.
  | even_when_full

// This measures the memory in use, which can't be done from inside one of the store's changes.
pub fn allowance_for(command: Command) -> Allowance {
  // Only a new card is ever refused before the store is full.
  claim if result is :no_room { command is :open(_, _, _) }

  match command {
    // New cards stop short of the store's own limit, which leaves too little to reject a large one.
    :open(_, _, _) if not config.has_memory_for_growth() => :no_room

    // Full memory doesn't stop a CLOSE, so it mustn't stop the rejection that would hold that back.
    :on_step(_, _, :reject(_)) => :even_when_full
    else => :until_full
  }
}

pub fn Allowance.enforce(self, edit tx: saved_state.Tx) {
  claim fails == (self is :no_room)

  match self {
    :no_room => fail error.new(insufficient_storage, "memory is too full for another card")
    :until_full => {}
    :even_when_full => tx.allow_when_full()
  }
}
