// One task card, and the rules for changing it. Other modules can't write its fields.
must not panic

import server/store
import ./refusal { Refusal }
import ./roster { Person }
import ./steps { Action, Mark, Step }
import ./values { Description, Level }

pub data PlannedStep { description: Description, needs_stamp: Bool }

// What a card asks for. `level` is the authority that it takes to close the card.
pub data Plan { title: Description, level: Level, steps: List<PlannedStep> }
  where 1 <= steps.size <= values.max_steps

pub type Card {
  pub readonly title: Description,
  pub readonly level: Level,
  pub readonly opened: Mark,
  pub readonly steps: List<Step>,
}

pub Card is store.Row

pub fn Card.new(plan: Plan, supervisor: Person, now: Moment) -> Card {
  Card {
    title: plan.title,
    level: plan.level,
    opened: Mark { by: supervisor.name, at: now },
    steps: plan.steps.map(step => Step(step.description, step.needs_stamp)),
  }
}

// Steps are numbered from 1.
pub fn Card.apply_to_step(edit self, number: Int, action: Action, person: Person, now: Moment) {
  if number < 1 or number > @steps.size { fail Refusal.no_step }
  @steps[number - 1].apply(action, person, now)
}
