// The one task that changes cards. It takes commands in the order that they arrive, which the store
// alone doesn't promise, so a step goes to whoever asked for it first.
import error
import tasks
import server/mailbox
import server/rules
import ./commands
import ./protocol { Command }
import ./refusal { Refusal }
import ./roster { Person }
import ./state { database }

pub data Submission { command: Command, person: Person }

pub type Outcome =
  | saved
  | refused(Refusal)
  | not_saved
  | unconfirmed  // The change may or may not have been saved.

pub shared port Desk = mailbox.Mailbox<Submission, Outcome>

// Waits for the command's turn, and then until its change is on disk.
pub fn submit(command: Command, person: Person) -> Outcome {
  mailbox.call(Desk, Submission { command, person }) catch failure { outcome_of(failure) }
}

// Runs until it's canceled.
pub fn serve() {
  mailbox.serve(Desk, submission => {
    // A panic fails only its own command.
    tasks.isolated(() => save(submission)) catch report {
      Log.line("a command was stopped: {report}")
      :unconfirmed
    }
  })
}

fn save(submission: Submission) -> Outcome {
  database.change(
    rules.no_caller(),
    (state, tx) => commands.run(edit state, submission.command, submission.person, tx.now),
  ) catch e {
    return match e {
      Refusal(refusal) => :refused(refusal)
      error.Error(failure) => outcome_of(failure)
    }
  }

  :saved
}

fn outcome_of(failure: error.Error) -> Outcome {
  Log.line("can't save a change: {failure}")
  if failure.had_no_effect() { :not_saved } else { :unconfirmed }
}
