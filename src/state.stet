// The stored cards.
import server/saved_state
import server/store
import ./cards { Card, Plan }
import ./refusal { Refusal }
import ./roster { Person }
import ./values { CardId }

pub type State { cards: store.Table<CardId, Card> = store.Table() }

pub State is store.Tables

pub const database = saved_state.Database<State>.new()

pub State is saved_state.Stored {
  fn rules(_before: State, _after: State, edit _tx: saved_state.Tx) {}
}

pub fn new() -> State { State {} }

pub fn State.card(self, id: CardId) -> Card { @cards.get(id) else fail Refusal.no_card }

pub fn State.edit_card(edit self, id: CardId, make_edit: fn(edit Card) fails Refusal) {
  if not @cards.update(id, make_edit) { fail Refusal.no_card }
}

pub fn State.open_card(edit self, id: CardId, plan: Plan, person: Person, now: Moment) {
  if not person.is_supervisor { fail Refusal.not_supervisor }
  if @cards.has(id) { fail Refusal.card_exists }
  @cards.insert(id, Card(plan, person, now))
}
