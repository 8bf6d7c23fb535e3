import ./hangar { ann, bob, ida, joe, lee, sue, with_finished_card, with_spar_card, Hangar }

// ## Claims

test "a held step can't be claimed, released or recorded done by someone else" {
  var hangar = with_spar_card()
  hangar.run(ann, ["CLAIM AD-1 1", "CLAIM AD-1 1"])
  for line in ["CLAIM AD-1 1", "RELEASE AD-1 1", "DONE AD-1 1"] {
    expect hangar.send(bob, line) == "ERR held ann holds the step"
  }

  hangar.run(ann, ["RELEASE AD-1 1"])
  hangar.run(bob, ["CLAIM AD-1 1"])
  expect hangar.send(ann, "DONE AD-1 1") == "ERR held bob holds the step"
}

test "a supervisor can release someone's step, but can't take it or finish it" {
  var hangar = with_spar_card()
  hangar.run(ann, ["CLAIM AD-1 1"])
  expect hangar.send(sue, "CLAIM AD-1 1") == "ERR held ann holds the step"
  expect hangar.send(sue, "DONE AD-1 1") == "ERR held ann holds the step"
  hangar.run(sue, ["RELEASE AD-1 1 ann"])
  expect hangar.send(ann, "DONE AD-1 1") == "ERR not-claimed nobody holds the step"
}

test "a supervisor's repeated release doesn't take the step from its next holder" {
  var hangar = with_spar_card()
  hangar.run(ann, ["CLAIM AD-1 1"])
  expect hangar.send(sue, "RELEASE AD-1 1") == "ERR held ann holds the step"
  hangar.run(sue, ["RELEASE AD-1 1 ann"])
  expect hangar.send(sue, "RELEASE AD-1 1 ann") == "ERR not-claimed nobody holds the step"
  hangar.run(bob, ["CLAIM AD-1 1"])
  expect hangar.send(sue, each("RELEASE AD-1 1", "RELEASE AD-1 1 ann"))
    == "ERR held bob holds the step"
  expect hangar.send(sue, "STEPS AD-1").contains("\n1 held bob Remove panel\n")
  hangar.run(bob, ["DONE AD-1 1"])
}

test "a step is done once" {
  var hangar = with_spar_card()
  hangar.run(ann, ["CLAIM AD-1 1", "DONE AD-1 1"])
  expect hangar.send(each(ann, bob, sue), each("CLAIM AD-1 1", "RELEASE AD-1 1", "DONE AD-1 1"))
    == "ERR already-done ann has done the step"
}

test "a request has to name a card and a step that exist" {
  var hangar = with_spar_card()
  expect hangar.send(ann, each("CLAIM AD-2 1", "STEPS AD-2")) == "ERR no-card no card has that id"
  expect hangar.send(ann, each("CLAIM AD-1 0", "CLAIM AD-1 3"))
    == "ERR no-step the card has no step with that number"
  expect hangar.send(ann, each("CLAIM AD-1", "CLAIM AD-1 -1", "CLAIM AD-1 1 2", "STEPS"))
    .starts_with("ERR malformed expected ")
}

// ## Signing a step

const own_work = "ERR own-work you can't sign for work that you took part in"

test "a step is signed only once it's done, by one inspector of any level" {
  var hangar = with_spar_card()
  not_done = "ERR not-done the step isn't recorded as done"
  expect hangar.send(lee, "SIGN AD-1 2") == not_done
  hangar.run(ann, ["CLAIM AD-1 2"])
  expect hangar.send(lee, "SIGN AD-1 2") == not_done
  hangar.run(ann, ["DONE AD-1 2"])
  expect hangar.send(each(bob, sue), "SIGN AD-1 2")
    == "ERR not-inspector only an inspector may sign"
  hangar.run(lee, ["SIGN AD-1 2"])
  expect hangar.send(ida, "SIGN AD-1 2") == "ERR already-signed lee has signed the step"
  expect hangar.send(bob, "CLAIM AD-1 2") == "ERR already-done ann has done the step"
  expect hangar.send(bob, "STEPS AD-1") == "OK 1\n1 free - Remove panel"
}

test "an inspector can't sign a step that they did, or began and then released" {
  var hangar = with_spar_card()
  hangar.run(ida, ["CLAIM AD-1 2", "RELEASE AD-1 2", "CLAIM AD-1 1", "DONE AD-1 1"])
  hangar.run(joe, ["CLAIM AD-1 2 ANYWAY", "DONE AD-1 2"])
  expect hangar.send(each(ida, joe), "SIGN AD-1 2") == own_work
  hangar.run(joe, ["SIGN AD-1 1"])
}

// ## Closing a card

test "a card closes only when every step is done and has the stamp that it needs" {
  var hangar = with_spar_card()
  hangar.run(ann, ["CLAIM AD-1 1", "CLAIM AD-1 2", "DONE AD-1 2"])
  expect hangar.send(ida, "CLOSE AD-1").starts_with("ERR incomplete step 1 ")
  hangar.run(ann, ["DONE AD-1 1"])
  hangar.run(lee, ["SIGN AD-1 1"])
  expect hangar.send(ida, "CLOSE AD-1").starts_with("ERR incomplete step 2 ")
  hangar.run(lee, ["SIGN AD-1 2"])
  hangar.run(ida, ["CLOSE AD-1"])
}

test "a step needs its stamp even if a no-break space comes before its star" {
  var hangar = Hangar()
  hangar.run(sue, ["OPEN AD-1 2 Wing spar | *Remove panel |\u{a0}*Inspect spar"])
  hangar.run(ann, ["CLAIM AD-1 1", "DONE AD-1 1", "CLAIM AD-1 2", "DONE AD-1 2"])
  hangar.run(lee, ["SIGN AD-1 1"])
  expect hangar.send(ida, "CLOSE AD-1").starts_with("ERR incomplete step 2 ")
}

test "closing takes the card's authority level, or a higher one" {
  var hangar = with_finished_card()
  expect hangar.send(each(bob, sue), "CLOSE AD-1").starts_with("ERR not-inspector ")
  expect hangar.send(Person("kim", 1), "CLOSE AD-1")
    == "ERR low-authority the card requires level 2"
  hangar.run(each(ida, joe), ["CLOSE AD-1"])
}

test "an inspector who signed any step can't close the card" {
  var hangar = with_finished_card()
  hangar.run(ida, ["SIGN AD-1 1"])
  expect hangar.send(ida, "CLOSE AD-1").starts_with("ERR same-inspector ")
  hangar.run(joe, ["CLOSE AD-1"])
}

test "an inspector who did a step, or began one and released it, can't close the card" {
  var hangar = with_spar_card()
  hangar.run(ida, ["CLAIM AD-1 1", "RELEASE AD-1 1"])
  hangar.run(joe, ["CLAIM AD-1 2 ANYWAY", "DONE AD-1 2"])
  hangar.run(ann, ["CLAIM AD-1 1", "DONE AD-1 1"])
  hangar.run(lee, ["SIGN AD-1 2"])
  expect hangar.send(each(ida, joe), "CLOSE AD-1") == own_work
}

test "a card whose steps need no stamp still takes two inspectors" {
  var hangar = with_spar_card()
  hangar.run(sue, ["OPEN AD-2 1 Placard | Fit placard"])
  hangar.run(ann, ["CLAIM AD-2 1", "DONE AD-2 1"])
  expect hangar.send(ida, "CLOSE AD-2").starts_with("ERR no-first-inspector ")
  hangar.run(ida, ["SIGN AD-2 1"])
  hangar.run(lee, ["CLOSE AD-2"])
}

test "a closed card refuses every command" {
  var hangar = with_finished_card()
  hangar.run(ida, ["CLOSE AD-1"])
  line = each("CLAIM AD-1 1", "RELEASE AD-1 1", "DONE AD-1 1", "SIGN AD-1 1", "CLOSE AD-1")
  expect hangar.send(joe, line) == "ERR closed ida has closed the card"
  expect hangar.send(sue, "OPEN AD-1 1 Again | Step").starts_with("ERR card-exists ")
}

// ## The last one who could close a card

const last_closer = "ERR last-closer only you could still close the card, so add ANYWAY to go ahead"

// Only Ida could close this card.
fn with_one_closer() -> Hangar {
  var hangar = Hangar()
  hangar.people = [ann, bob, lee, ida, sue]
  hangar.run(sue, ["OPEN A 2 Spar | *Inspect | *Refit"])
  hangar
}

test "the last one who could close a card is stopped from claiming or signing its steps" {
  var hangar = with_one_closer()
  expect hangar.send(ida, "CLAIM A 1") == last_closer
  expect not hangar.send(ida, "CARD A").contains("\nworkers ")
  expect hangar.send(ida, "SIGN A 1").starts_with("ERR not-done ")
  hangar.run(ann, ["CLAIM A 1", "DONE A 1", "CLAIM A 2", "DONE A 2"])
  expect hangar.send(ida, "SIGN A 1") == last_closer
  hangar.run(lee, ["SIGN A 1", "SIGN A 2"])
  hangar.run(ida, ["CLOSE A"])
}

test "ANYWAY lifts that refusal and no other, and isn't needed once nobody could close the card" {
  var hangar = with_one_closer()
  hangar.run(ann, ["CLAIM A 1 ANYWAY"])
  expect hangar.send(ida, "SIGN A 1 ANYWAY").starts_with("ERR not-done ")
  expect hangar.send(ida, "CLAIM A 1 ANYWAY") == "ERR held ann holds the step"
  hangar.run(ann, ["DONE A 1"])
  hangar.run(ida, ["SIGN A 1 ANYWAY"])
  expect hangar.send(sue, "BLOCKED") == "OK 1\nA unclaimed:2 nobody-can-close:2"
  hangar.run(ann, ["CLAIM A 2", "DONE A 2"])
  hangar.run(ida, ["SIGN A 2"])
  expect hangar.send(ida, "CLOSE A").starts_with("ERR same-inspector ")
  expect hangar.send(ida, "CLOSE A ANYWAY").starts_with("ERR malformed ")
}

// ## Rejecting work

test "an inspector can reject a step only while it's done, and while its card is open" {
  var hangar = with_spar_card()
  (reject, not_done) = ("REJECT AD-1 1 Loose", "ERR not-done the step isn't recorded as done")
  expect hangar.send(lee, reject) == not_done
  hangar.run(ann, ["CLAIM AD-1 1"])
  expect hangar.send(lee, reject) == not_done
  hangar.run(ann, ["DONE AD-1 1"])
  expect hangar.send(each(ann, sue), reject)
    == "ERR not-inspector only an inspector may reject work"
  hangar.run(lee, [reject])
  expect hangar.send(lee, reject) == not_done

  var closed = with_finished_card()
  closed.run(ida, ["CLOSE AD-1"])
  expect closed.send(joe, reject) == "ERR closed ida has closed the card"
}

test "it takes the card's level to reject a step that somebody else has signed" {
  kim = Person("kim", 1)
  var hangar = with_finished_card()
  expect hangar.send(kim, "REJECT AD-1 2 Loose") == "ERR low-authority the card requires level 2"
  expect hangar.send(ann, "REJECT AD-1 2 Loose").starts_with("ERR not-inspector ")
  hangar.run(each(lee, ida, joe), ["REJECT AD-1 2 Loose"])

  // A void stamp doesn't protect the rework.
  hangar.run(bob, ["CLAIM AD-1 2", "DONE AD-1 2"])
  hangar.run(kim, ["REJECT AD-1 2 Still loose"])
}

test "a card has 1,000 rejections at most, over all its steps, and can then still close" {
  var hangar = with_finished_card()
  on_first_step = each(1_000, 400)
  for count in 0..1_000 {
    step = if count < on_first_step { 1 } else { 2 }
    hangar.run(lee, ["REJECT AD-1 {step} Loose"])
    hangar.run(ann, ["CLAIM AD-1 {step}", "DONE AD-1 {step}"])
  }

  for step in [1, 2] {
    expect hangar.send(ida, "REJECT AD-1 {step} Panel gap").starts_with("ERR too-many-rejections ")
  }

  hangar.run(lee, ["SIGN AD-1 1"])
  if on_first_step < 1_000 { hangar.run(lee, ["SIGN AD-1 2"]) }
  hangar.run(ida, ["CLOSE AD-1"])
}

test "a rejection is refused for who sent it, before it's refused for the card's limit" {
  var hangar = with_finished_card()
  for _ in 0..1_000 {
    hangar.run(lee, ["REJECT AD-1 1 Loose"])
    hangar.run(ann, ["CLAIM AD-1 1", "DONE AD-1 1"])
  }

  expect hangar.send(ann, "REJECT AD-1 2 Loose").starts_with("ERR not-inspector ")
  expect hangar.send(Person("kim", 1), "REJECT AD-1 2 Loose").starts_with("ERR low-authority ")
  expect hangar.send(ida, "REJECT AD-1 2 Loose").starts_with("ERR too-many-rejections ")
}

test "a rejected step has to be done again and signed, even if it had no star" {
  var hangar = with_finished_card()
  hangar.run(ida, ["REJECT AD-1 1 Panel gap"])
  expect hangar.send(ida, "CLOSE AD-1").starts_with("ERR incomplete step 1 ")
  hangar.run(bob, ["CLAIM AD-1 1", "DONE AD-1 1"])
  expect hangar.send(ida, "CLOSE AD-1").starts_with("ERR incomplete step 1 ")
  hangar.run(lee, ["SIGN AD-1 1"])
  hangar.run(ida, ["CLOSE AD-1"])
}

test "an inspector whose stamp is void may sign the rework, but can't close the card" {
  var hangar = with_finished_card()
  hangar.run(joe, ["SIGN AD-1 1", "REJECT AD-1 1 Stamped the wrong step"])
  hangar.run(ann, ["CLAIM AD-1 1", "DONE AD-1 1"])
  hangar.run(each(lee, joe), ["SIGN AD-1 1"])
  expect hangar.send(joe, "CLOSE AD-1").starts_with("ERR same-inspector ")
  hangar.run(ida, ["CLOSE AD-1"])
}

test "an inspector who rejects their own work can't sign the rework, or close the card" {
  var hangar = with_spar_card()
  hangar.run(ida, ["CLAIM AD-1 2", "DONE AD-1 2", "REJECT AD-1 2 My mistake"])
  hangar.run(ann, ["CLAIM AD-1 1", "DONE AD-1 1", "CLAIM AD-1 2", "DONE AD-1 2"])
  expect hangar.send(ida, "SIGN AD-1 2") == own_work
  hangar.run(lee, ["SIGN AD-1 2"])
  expect hangar.send(ida, "CLOSE AD-1") == own_work
}

// ## Corrections

test "a supervisor corrects a closed card by opening a new one, and the old one stays as it was" {
  var hangar = with_finished_card()
  correct = "CORRECT AD-1 AD-1a 3 Wrong rivets | *Replace rivets"
  expect hangar.send(sue, correct) == "ERR still-open only a closed card can be corrected"
  hangar.run(ida, ["CLOSE AD-1"])
  original = hangar.state.card("AD-1")

  expect hangar.send(joe, correct).starts_with("ERR not-supervisor ")
  expect hangar.send(sue, "CORRECT AD-9 AD-9 1 Title | Step").starts_with("ERR no-card ")
  expect hangar.send(sue, "CORRECT AD-1 AD-1 1 Title | Step").starts_with("ERR card-exists ")
  hangar.run(sue, [correct])
  expect hangar.send(ann, "STEPS AD-1a") == "OK 1\n1 free - *Replace rivets"
  expect hangar.state.card("AD-1") == original
}

test "a card has 1,000 corrections at most" {
  var hangar = with_finished_card()
  hangar.run(ida, ["CLOSE AD-1"])
  for number in 0..1_000 { hangar.run(sue, ["CORRECT AD-1 C-{number} 1 Title | Step"]) }
  expect hangar.send(sue, "CORRECT AD-1 C 1 Title | Step").starts_with("ERR too-many-corrections ")
}

test "a withdrawn correction makes room for another" {
  var hangar = with_finished_card()
  hangar.run(ida, ["CLOSE AD-1"])
  for number in 0..1_000 { hangar.run(sue, ["CORRECT AD-1 C-{number} 1 Title | Step"]) }
  hangar.run(sue, ["WITHDRAW C-7", "OPEN C-7 1 Title | Step", "CORRECT AD-1 C 1 Title | Step"])
  expect not hangar.send(sue, "CARD AD-1").contains("\ncorrected-by C-7\n")
  expect hangar.send(sue, "CORRECT AD-1 D 1 Title | Step").starts_with("ERR too-many-corrections ")
}

// ## Withdrawing a card

test "only a supervisor withdraws a card, and its id is then unknown" {
  var hangar = with_spar_card()
  expect hangar.send(each(ann, joe), "WITHDRAW AD-1").starts_with("ERR not-supervisor ")
  hangar.run(sue, ["WITHDRAW AD-1"])
  for line in ["WITHDRAW AD-1", "CARD AD-1", "CLAIM AD-1 1", "CORRECT AD-1 B 1 Title | Step"] {
    expect hangar.send(sue, line) == "ERR no-card no card has that id"
  }
}

test "a card isn't withdrawn once a step has been done, even if that work was rejected" {
  var hangar = with_spar_card()
  hangar.run(bob, ["CLAIM AD-1 1"])
  hangar.run(ann, ["CLAIM AD-1 2"])
  for (person, line) in [
    (ann, "DONE AD-1 2"),
    (lee, "SIGN AD-1 2"),
    (lee, "REJECT AD-1 2 Wrong card"),
    (bob, "RELEASE AD-1 1"),
    (sue, "CLAIM AD-1 2"),
  ] {
    hangar.run(person, [line])
    record = hangar.send(sue, "CARD AD-1")
    expect hangar.send(sue, "WITHDRAW AD-1")
      == "ERR has-work step 2 has work on record, which has to be kept"
    expect hangar.send(sue, "CARD AD-1") == record
  }
}

test "a card isn't withdrawn until every step that somebody else holds is released" {
  var hangar = with_spar_card()
  hangar.run(sue, ["CLAIM AD-1 1"])
  hangar.run(ann, ["CLAIM AD-1 2"])
  expect hangar.send(sue, "WITHDRAW AD-1") == "ERR held ann holds the step"
  hangar.run(sue, ["RELEASE AD-1 2 ann"])
  expect hangar.send(Person("tom", 12), "WITHDRAW AD-1") == "ERR held sue holds the step"
  hangar.run(sue, ["WITHDRAW AD-1"])
}

test "a card that takes a withdrawn one's id has none of its claims" {
  var hangar = with_spar_card()
  hangar.run(ida, ["CLAIM AD-1 1", "RELEASE AD-1 1"])
  hangar.run(sue, ["CLAIM AD-1 1", "WITHDRAW AD-1", "OPEN AD-1 2 Rib | *Measure"])
  expect not hangar.send(sue, "CARD AD-1").contains("\nworkers ")
  hangar.run(ann, ["CLAIM AD-1 1", "DONE AD-1 1"])
  hangar.run(lee, ["SIGN AD-1 1"])
  hangar.run(ida, ["CLOSE AD-1"])
}
