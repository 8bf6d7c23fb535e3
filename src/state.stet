// The stored cards.
import server/saved_state
import server/store
import ./cards { Card, Plan }
import ./refusal { Refusal }
import ./roster { Person }
import ./values { CardId }

// This keeps the list in a card's record to a size that one reply can hold.
const max_corrections = 1_000

data CardIndexes { open: store.Index<CardId>, corrects: store.Index<CardId> }

CardIndexes is store.Indexes<CardId, Card> {
  fn add_keys(edit self, id: CardId, card: Card) {
    if card.closing is none { @open.add(id) }
    if card.corrects is some(original) { @corrects.add(original) }
  }
}

pub type State { cards: store.Table<CardId, Card, store.InMemory, CardIndexes> = store.Table() }

pub State is store.Tables

pub const database = saved_state.Database<State>.new()

pub State is saved_state.Stored {
  fn rules(_before: State, _after: State, edit _tx: saved_state.Tx) {}
}

pub fn new() -> State { State {} }

pub fn State.card(self, id: CardId) -> Card { @cards.get(id) else fail Refusal.no_card }

pub fn State.corrections_of(self, id: CardId) -> List<CardId> {
  @cards.all_with_key(it => it.corrects, id).keys()
}

// Returns the first ids of open cards that sort after `after`.
pub fn State.open_ids(self, after: CardId?, limit: Size) -> List<CardId> {
  var walk = @cards.all_by(it => it.open)
  if after is some(id) { walk = walk.after(id) }
  walk.limit(limit).keys()
}

pub fn State.edit_card(edit self, id: CardId, make_edit: fn(edit Card) fails Refusal) {
  if not @cards.update(id, make_edit) { fail Refusal.no_card }
}

pub fn State.open_card(
  edit self,
  id: CardId,
  plan: Plan,
  corrects: CardId?,
  person: Person,
  now: Moment,
) {
  if not person.is_supervisor { fail Refusal.not_supervisor }
  if @cards.has(id) { fail Refusal.card_exists }
  if corrects is some(original) {
    if @card(original).closing is none { fail Refusal.still_open }
    if @cards.count_by(it => it.corrects, original) >= max_corrections {
      fail Refusal.too_many_corrections
    }
  }

  @cards.insert(id, Card(plan, corrects, person, now))
}
