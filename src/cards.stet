// One task card, and the rules for changing it. Other modules can't write its fields.
must not panic

import server/store
import ./roster { Person }
import ./values { Description, Level, Name }

// Who did something, and when.
pub data Mark { by: Name, at: Moment }

pub data PlannedStep { description: Description, needs_stamp: Bool }

// What a card asks for. `level` is the authority that it takes to close the card.
pub data Plan { title: Description, level: Level, steps: List<PlannedStep> }
  where 1 <= steps.size <= values.max_steps

pub data Step { description: Description, needs_stamp: Bool }

pub type Card {
  pub readonly title: Description,
  pub readonly level: Level,
  pub readonly opened: Mark,
  pub readonly steps: List<Step>,
}

pub Card is store.Row

pub fn Card.new(plan: Plan, supervisor: Person, now: Moment) -> Card {
  Card {
    title: plan.title,
    level: plan.level,
    opened: Mark { by: supervisor.name, at: now },
    steps: plan.steps.map(step => Step {
      description: step.description,
      needs_stamp: step.needs_stamp,
    }),
  }
}
