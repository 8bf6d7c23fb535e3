// The one task that changes cards. It takes commands in the order that they arrive, which the store
// alone doesn't promise, so a step goes to whoever asked for it first.
import error
import tasks
import server/mailbox
import server/rules
import server/saved_state
import ./commands
import ./live_roster { LiveRoster }
import ./memory
import ./protocol { Command }
import ./refusal { Refusal }
import ./staff { Person }
import ./state { database }

// Who sent a request, and whether the roster was bad, as things stood when it arrived.
pub data Sender { person: Person, was_roster_bad: Bool }

pub data Submission { command: Command, sender: Sender }

pub type Outcome =
  | saved
  | refused(Refusal)
  | not_saved
  | unconfirmed  // The change may or may not have been saved.

pub shared port Desk = mailbox.Mailbox<Submission, Outcome>

// Waits for the command's turn, and then until its change is on disk.
pub fn submit(command: Command, sender: Sender) -> Outcome {
  claim before mailbox.call<Submission, Outcome>(_, sent, _) {
    sent == Submission { command, sender }
  }

  claim mailbox.call.calls.size == 1
  claim if result is :saved | :refused(_) {
    last mailbox.call<Submission, Outcome> returned answer and answer == result
  }

  mailbox.call(Desk, Submission { command, sender }) catch failure { outcome_of(failure) }
}

// Runs until it's canceled.
pub fn serve() {
  mailbox.serve(Desk, submission => {
    claim before save(taken) { taken == submission }
    claim if result is :saved { save returned :saved }

    // A panic fails only its own command.
    tasks.isolated(() => save(submission)) catch report {
      Log.line("a command was stopped: {report}")
      :unconfirmed
    }
  })
}

fn save(submission: Submission) -> Outcome {
  // The rules are given the command and the person that were submitted.
  claim before commands.run(_, command, person, _, _) {
    command == submission.command and person == submission.sender.person
  }

  // They're given the people who are on the roster at this turn.
  claim before commands.run(_, _, _, people, _) {
    any LiveRoster.current returned latest { identical(people, latest.last_good.people) }
  }

  // Nothing is signed, closed or withdrawn if the roster was known to be bad when the command
  // arrived, or is at its turn.
  claim before saved_state.Database.change(_, _, _) {
    if submission.command.needs_good_roster() {
      not submission.sender.was_roster_bad
        and last LiveRoster.current returned latest
        and not latest.is_bad
    }
  }

  // Only a SIGN, a CLOSE or a WITHDRAW is ever kept from the rules, and only for that reason.
  claim (saved_state.Database.change called)
    or (result == :refused(:bad_roster)
      and submission.command is :on_step(_, _, :sign(_)) | :close(_) | :withdraw(_)
      and (submission.sender.was_roster_bad
        or any LiveRoster.current returned latest { latest.is_bad }))

  // A command is called saved only once the store has it on disk.
  claim (result is :saved) == (saved_state.Database.change returned _)

  Submission { command, sender } = submission
  roster = LiveRoster.current()
  if command.needs_good_roster() and (roster.is_bad or sender.was_roster_bad) {
    return :refused(:bad_roster)
  }

  allowance = memory.allowance_for(command)
  database.change(rules.no_caller(), (state, tx) => {
    claim before commands.run(_, _, _, _, now) { now == old tx.now }
    claim succeeds == ((commands.run returned _) and allowance is not :no_room)

    // The rules go first, so that nobody is told to try again with a command that they'd refuse.
    commands.run(edit state, command, sender.person, roster.last_good.people, tx.now)
    allowance.enforce(edit tx)
  }) catch e {
    return match e {
      Refusal(refusal) => :refused(refusal)
      error.Error(failure) => outcome_of(failure)
    }
  }

  :saved
}

fn outcome_of(failure: error.Error) -> Outcome {
  // A tablet is told that nothing changed only if that's certain.
  claim result == if failure.had_no_effect() { :not_saved } else { :unconfirmed }

  Log.line("can't save a change: {failure}")
  if failure.had_no_effect() { :not_saved } else { :unconfirmed }
}
