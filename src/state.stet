// The stored cards.
import server/saved_state
import server/store
import ./cards { Card, Plan }
import ./refusal { Refusal }
import ./staff { Person }
import ./steps { Step }
import ./values { CardId }

// This keeps the list in a card's record to a size that one reply can hold.
const max_corrections = 1_000

data CardIndexes {
  open: store.Index<CardId>,
  rework: store.Index<CardId>,
  corrects: store.Index<CardId>,
}

CardIndexes is store.Indexes<CardId, Card> {
  fn add_keys(edit self, id: CardId, card: Card) {
    if card.closing is none { @open.add(id) }
    if card.has_rework() { @rework.add(id) }
    if card.corrects is some(original) { @corrects.add(original) }
  }
}

pub type State { cards: store.Table<CardId, Card, store.InMemory, CardIndexes> = store.Table() }

pub State is store.Tables

pub const database = saved_state.Database<State>.new()

pub State is saved_state.Stored {
  // This runs after every change, and nothing is saved if a rule is broken.
  fn rules(before: State, after: State, edit tx: saved_state.Tx) {
    closed_is_final = after.cards.all_old_rows(before.cards, card => card.closing is none)
    kept_closed_is_final = tx.keeps_rule("a closed card never changes", closed_is_final)
    proved require kept_closed_is_final

    nothing_is_undone = after.cards.all_changes(before.cards, (_, old_card, new_card) => {
      was = old_card else return true
      if new_card is some(now) { card_may_become(was, now) } else { has_no_history(was) }
    })

    kept_nothing_is_undone =
      tx.keeps_rule("a card keeps its plan, its claims and its history", nothing_is_undone)
    proved require kept_nothing_is_undone

    links_are_sound = after.cards.all_new_values(
      before.cards,
      card => card.corrects,
      link => {
        original = link else return true
        before.cards.get(original) is some(card) and card.closing is not none
      },
    )
    kept_links_are_sound = tx.keeps_rule("a correction is linked to a closed card", links_are_sound)
    proved require kept_links_are_sound
  }
}

fn has_no_history(card: Card) -> Bool {
  card.steps.all(step => step.progress is :free | :held(_) and step.rejected.is_empty())
}

fn card_may_become(was: Card, now: Card) -> Bool {
  now.title == was.title
    and now.level == was.level
    and now.opened == was.opened
    and now.corrects == was.corrects
    and now.steps.size == was.steps.size
    and every i in 0..was.steps.size { step_may_become(was.steps[i], now.steps[i]) }
}

fn step_may_become(was: Step, now: Step) -> Bool {
  is_in_order = if now.rejected == was.rejected {
    may_progress(was, now)
  } else {
    is_sent_back(was, now)
  }

  is_in_order
    and now.description == was.description
    and now.is_starred == was.is_starred
    and was.workers.all(name => now.workers.has(name))
}

fn may_progress(was: Step, now: Step) -> Bool {
  match (was.progress, now.progress) {
    (:free, :held(_)) | (:held(_), :free) => true
    (:held(holder), :done(work)) => work.by == holder
    (:done(work), :signed(signed_work, _)) => signed_work == work
    else => now.progress == was.progress
  }
}

// The step starts afresh, and its work and any stamp are added to the earlier attempts.
fn is_sent_back(was: Step, now: Step) -> Bool {
  latest = now.rejected.last() else return false
  is_kept = match was.progress {
    :free | :held(_) => false
    :done(work) => latest.work == work and latest.stamp is none
    :signed(work, stamp) => latest.work == work and latest.stamp == stamp
  }

  is_kept and now.progress is :free and now.rejected[..now.rejected.size - 1] == was.rejected
}

pub fn new() -> State { State {} }

// The card with this id, for claims.
pub spec fn State.saved(self, id: CardId) -> Card? { @cards.row(id) }

pub spec fn State.correction_count(self, id: CardId) -> Int {
  @cards.rows_with(it => it.corrects, id).size()
}

pub fn State.card(self, id: CardId) -> Card { @cards.get(id) else fail Refusal.no_card }

pub fn State.corrections_of(self, id: CardId) -> List<CardId> {
  @cards.all_with_key(it => it.corrects, id).keys()
}

pub type Selection =
  | open
  | rework  // It has a rejected step that isn't signed again, which no closed card does.

pub data Page { ids: List<CardId>, has_more: Bool }

// Returns the first `size` of the selected cards whose ids sort after `after`.
pub fn State.page(self, selection: Selection, after: CardId?, size: Size) -> Page {
  var walk = match selection {
    :open => @cards.all_by(it => it.open)
    :rework => @cards.all_by(it => it.rework)
  }

  if after is some(id) { walk = walk.after(id) }
  var ids = walk.limit(size + 1).keys()
  has_more = ids.size > size
  ids.truncate(size)
  Page { ids, has_more }
}

pub fn State.edit_card(edit self, id: CardId, make_edit: fn(edit Card) fails Refusal) {
  if not @cards.update(id, make_edit) { fail Refusal.no_card }
}

pub fn State.open_card(
  edit self,
  id: CardId,
  plan: Plan,
  corrects: CardId?,
  person: Person,
  now: Moment,
) {
  if not person.is_supervisor { fail Refusal.not_supervisor }
  if @cards.has(id) { fail Refusal.card_exists }
  if corrects is some(original) {
    if @card(original).closing is none { fail Refusal.still_open }
    if @cards.count_by(it => it.corrects, original) >= max_corrections {
      fail Refusal.too_many_corrections
    }
  }

  @cards.insert(id, Card(plan, corrects, person, now))
}

pub fn State.withdraw_card(edit self, id: CardId, person: Person) {
  @card(id).check_withdrawal(person)
  @cards.remove(id)
}
