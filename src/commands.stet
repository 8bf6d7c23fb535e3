// The commands that write. Each one edits a draft of the State, which is discarded if it's refused.
import ./cards { Card }
import ./protocol { Command }
import ./refusal { Refusal }
import ./staff { People, Person }
import ./state { State }
import ./steps { Mark, Step }
import ./values { CardId, Name }

// The first claims say exactly what a command does. The rest go by the rules in NOTES.md, and say
// what no command may ever do, so that a slip in the first ones can't hide a harm. The claims on
// Card and Step have more of rules 1 and 2, and State.rules has rule 7.
pub fn run(edit state: State, command: Command, person: Person, people: People, now: Moment) {
  // A command is carried out exactly when the rules allow it to the person who sent it.
  claim succeeds == is_allowed(old state, command, person, people)

  // It records what was asked, in that person's name, and touches no other card.
  claim if succeeds { is_recorded(old state, state, command, person, now) }
  claim every id: CardId {
    if fails or id != card_of(command) { state.saved(id) == (old state).saved(id) }
  }

  // Rule 1, finished work: a step counts as done only by a DONE since its latest rejection.
  claim every id: CardId {
    if (old state).saved(id) is some(was) and state.saved(id) is some(card) {
      counts_only_new_work(was, card, command, person, now)
    }
  }

  // Rule 2, two inspectors: someone who has held or signed a step never gets to close that card.
  claim every id: CardId {
    if (old state).saved(id) is some(was) and state.saved(id) is some(card) {
      every name: Name {
        if has_had_part(was, name) { has_had_part(card, name) and card.closing?.stamp.by != name }
      }
    }
  }

  // Rule 3, the last closer: a card that someone could close still has such a person, unless the
  // sender said ANYWAY or withdrew it. The last one is told so, but only if nothing else is wrong.
  claim every id: CardId {
    if (old state).saved(id) is some(was)
        and has_possible_closer(was, people)
        and not says_anyway(command) {
      (succeeds and command == :withdraw(id))
        or (state.saved(id) is some(card) and has_possible_closer(card, people))
    }
  }

  claim (fails Refusal.last_closer) == is_last_closers_slip(old state, command, person, people)

  // Rule 4, early signatures: an inspector who signs a step that isn't done is told so.
  claim if is_signing_early(old state, command, person) { fails Refusal.not_done }

  // Rule 5, held steps: nobody disturbs a step that I hold, unless a supervisor names me.
  claim every id: CardId {
    if (old state).saved(id) is some(was) {
      keeps_other_holders(was, state.saved(id), command, person)
    }
  }

  // Rule 6, records: all the work, signatures and rejections on record stay there.
  claim every id: CardId {
    if (old state).saved(id) is some(was) {
      if state.saved(id) is some(card) { keeps_records(was, card) } else { has_no_records(was) }
    }
  }

  // Rule 8, withdrawals: a card goes only if it's open, and a supervisor withdraws that very card.
  claim every id: CardId {
    if (old state).saved(id) is some(was) and state.saved(id) is none {
      person.is_supervisor and command == :withdraw(id) and was.closing is none
    }
  }

  // Rule 9, my name: a card closes only in its sender's name, and within their authority.
  claim every id: CardId {
    if state.saved(id) is some(card) and card.closing is some(closing) {
      (old state).saved(id) == card
        or (closing.stamp.by == person.name and (person.authority else 0) >= card.level)
    }
  }

  // Rule 10, a bad roster: what it lets through signs nothing, closes nothing and removes no card.
  claim every id: CardId {
    if not command.needs_good_roster() {
      match state.saved(id) {
        some(card) => has_no_new_signature((old state).saved(id), card)
        none => (old state).saved(id) is none
      }
    }
  }

  match command {
    :open(id, plan, corrects) => state.open_card(id, plan, corrects, person, now)
    :on_step(id, number, action) =>
      state.edit_card(id, card => card.apply_to_step(number, action, person, people, now))
    :close(id) => state.edit_card(id, card => card.close(person, now))
    :withdraw(id) => state.withdraw_card(id, person)
  }
}

// ## What a command does

spec fn is_allowed(state: State, command: Command, person: Person, people: People) -> Bool {
  match command {
    :open(id, _, corrects) => person.is_supervisor
      and state.saved(id) is none
      and if corrects is some(original) { can_be_corrected(state, original) } else { true }
    :on_step(id, number, action) => state.saved(id) is some(card)
      and card.allows_on_step(number, action, person)
      and not card.would_lose_last_closer(action, person, people)
    :close(id) => state.saved(id) is some(card) and card.allows_closing(person)
    :withdraw(id) => state.saved(id) is some(card) and card.allows_withdrawing(person)
  }
}

spec fn can_be_corrected(state: State, id: CardId) -> Bool {
  state.saved(id) is some(card) and card.closing is not none and state.correction_count(id) < 1_000
}

spec fn is_recorded(
  before: State,
  after: State,
  command: Command,
  person: Person,
  now: Moment,
) -> Bool {
  match command {
    :open(id, plan, corrects) =>
      after.saved(id) is some(card) and card.is_new(plan, corrects, person, now)
    :on_step(id, number, action) => before.saved(id) is some(was)
      and after.saved(id) is some(card)
      and card.records_on_step(was, number, action, person, now)
    :close(id) => before.saved(id) is some(was)
      and after.saved(id) is some(card)
      and card.records_closing(was, person, now)
    :withdraw(id) => after.saved(id) is none
  }
}

spec fn card_of(command: Command) -> CardId {
  match command {
    :open(id, _, _) | :on_step(id, _, _) | :close(id) | :withdraw(id) => id
  }
}

// ## What no command may do, in the order of the claims

spec fn counts_only_new_work(
  was: Card,
  card: Card,
  command: Command,
  person: Person,
  now: Moment,
) -> Bool {
  every i, step in card.steps {
    if step.progress is :done(work) | :signed(work, _) {
      was.steps.get(i) is some(earlier)
        and earlier.rejected == step.rejected
        and match earlier.progress {
          :free => false
          :held(holder) => holder == person.name
            and command is :on_step(_, _, :record_done)
            and step.progress == :done(Mark { by: holder, at: now })
          :done(same) | :signed(same, _) => same == work
        }
    }
  }
}

spec fn has_had_part(card: Card, name: Name) -> Bool {
  any step in card.steps {
    step.workers.has(name)
      or (step.progress is :signed(_, stamp) and stamp.by == name)
      or any attempt in step.rejected { attempt.stamp?.by == name }
  }
}

spec fn has_possible_closer(card: Card, people: People) -> Bool {
  any _, listed in people { card.is_possible_closer(listed) }
}

spec fn says_anyway(command: Command) -> Bool {
  command is :on_step(_, _, :hold(true) | :sign(true))
}

spec fn is_last_closers_slip(
  state: State,
  command: Command,
  person: Person,
  people: People,
) -> Bool {
  command is :on_step(id, number, action)
    and state.saved(id) is some(card)
    and card.allows_on_step(number, action, person)
    and card.would_lose_last_closer(action, person, people)
}

spec fn is_signing_early(state: State, command: Command, person: Person) -> Bool {
  person.authority is not none
    and command is :on_step(id, number, :sign(_))
    and state.saved(id) is some(card)
    and card.steps.get(number - 1) is some(step)
    and step.progress is :free | :held(_)
}

spec fn keeps_other_holders(was: Card, after: Card?, command: Command, person: Person) -> Bool {
  every i, step in was.steps {
    if step.progress is :held(holder) and holder != person.name {
      (after is some(card) and card.steps.get(i) == step)
        or (person.is_supervisor
          and command is :on_step(_, number, :release(some(named)))
          and number == i + 1
          and named == holder)
    }
  }
}

spec fn keeps_records(was: Card, card: Card) -> Bool {
  card.steps.size == was.steps.size and every i, earlier in was.steps {
    step = card.steps[i]
    keeps_attempts = every n, attempt in earlier.rejected { step.rejected.get(n) == attempt }
    keeps_attempts and match earlier.progress {
      :free | :held(_) => true
      :done(work) => shows_work(step, work)
      :signed(work, stamp) => shows_work(step, work) and shows_stamp(step, stamp)
    }
  }
}

// A record is either the step's present one, or has just become its latest rejected attempt.
spec fn shows_work(step: Step, work: Mark) -> Bool {
  (step.progress is :done(present) | :signed(present, _) and present == work)
    or step.rejected.last()?.work == work
}

spec fn shows_stamp(step: Step, stamp: Mark) -> Bool {
  (step.progress is :signed(_, present) and present == stamp)
    or step.rejected.last()?.stamp == stamp
}

spec fn has_no_records(card: Card) -> Bool {
  every step in card.steps {
    step.progress is not :done(_) | :signed(_, _) and step.rejected.is_empty()
  }
}

spec fn has_no_new_signature(before: Card?, card: Card) -> Bool {
  card.closing == before?.closing and every i, step in card.steps {
    if step.progress is :signed(_, _) { before is some(was) and was.steps.get(i) == step }
  }
}
