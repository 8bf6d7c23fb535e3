import ./hangar { ann, bob, ida, joe, lee, sue, with_finished_card, with_spar_card }

test "STEPS lists the steps that remain, and who holds each" {
  var hangar = with_spar_card()
  expect hangar.send(bob, "STEPS AD-1") == "OK 2\n1 free - Remove panel\n2 free - *Inspect spar"
  hangar.run(ann, ["CLAIM AD-1 2"])
  expect hangar.send(bob, "STEPS AD-1") == "OK 2\n1 free - Remove panel\n2 held ann *Inspect spar"
  hangar.run(ann, ["DONE AD-1 2", "CLAIM AD-1 1", "DONE AD-1 1"])
  expect hangar.send(bob, "STEPS AD-1") == "OK 1\n2 done ann *Inspect spar"
}

test "CARD shows who did what and when, and links a correction both ways" {
  var hangar = with_finished_card()
  hangar.run(ida, ["CLOSE AD-1"])
  hangar.run(sue, ["CORRECT AD-1 AD-1a 3 Wrong rivets | *Replace rivets | Refit panel"])
  hangar.run(ann, ["CLAIM AD-1a 1", "RELEASE AD-1a 1"])
  hangar.run(bob, ["CLAIM AD-1a 1"])
  expect hangar.send(bob, "CARD AD-1") == """
    OK 12
    title Wing spar
    level 2
    opened sue 1970-01-01T00:01:00.000Z
    step 1 Remove panel
    workers 1 ann
    done 1 ann 1970-01-01T00:03:00.000Z
    step 2 *Inspect spar
    workers 2 ann
    done 2 ann 1970-01-01T00:05:00.000Z
    signed 2 lee 1970-01-01T00:06:00.000Z
    closed ida 1970-01-01T00:07:00.000Z 2
    corrected-by AD-1a
    """
  expect hangar.send(bob, "CARD AD-1a") == """
    OK 8
    title Wrong rivets
    level 3
    opened sue 1970-01-01T00:08:00.000Z
    corrects AD-1
    step 1 *Replace rivets
    workers 1 ann bob
    held 1 bob
    step 2 Refit panel
    """
}

test "CARD shows each rejected attempt with its own times, and the step as it was opened" {
  var hangar = with_finished_card()
  hangar.run(lee, ["SIGN AD-1 1"])
  hangar.run(ida, ["REJECT AD-1 1 No lockwire"])
  hangar.run(bob, ["CLAIM AD-1 1", "DONE AD-1 1"])
  hangar.run(lee, ["REJECT AD-1 1 Wrong gauge"])
  hangar.run(ann, ["CLAIM AD-1 1"])
  expect hangar.send(bob, "CARD AD-1").contains("""
    step 1 Remove panel
    workers 1 ann bob
    was-done 1 ann 1970-01-01T00:03:00.000Z
    was-signed 1 lee 1970-01-01T00:07:00.000Z
    rejected 1 ida 1970-01-01T00:08:00.000Z No lockwire
    was-done 1 bob 1970-01-01T00:10:00.000Z
    rejected 1 lee 1970-01-01T00:11:00.000Z Wrong gauge
    held 1 ann
    step 2 *Inspect spar
    """)
}

test "BLOCKED says what each open card is waiting for" {
  var hangar = with_spar_card()
  expect hangar.send(joe, "BLOCKED").starts_with("ERR not-supervisor ")
  hangar.run(ann, ["CLAIM AD-1 2"])
  expect hangar.send(sue, "BLOCKED") == "OK 1\nAD-1 unclaimed:1 held:2:ann"
  hangar.run(ann, ["DONE AD-1 2", "CLAIM AD-1 1", "DONE AD-1 1"])
  expect hangar.send(sue, "BLOCKED") == "OK 1\nAD-1 unsigned:2"
  hangar.run(lee, ["SIGN AD-1 2"])
  expect hangar.send(sue, "BLOCKED") == "OK 1\nAD-1 awaiting-second-inspector:2"
  hangar.run(ida, ["CLOSE AD-1"])
  expect hangar.send(sue, "BLOCKED") == "OK 0"
}

test "STEPS and BLOCKED show a step's latest rejection until it's signed again" {
  var hangar = with_finished_card()
  hangar.run(ida, ["REJECT AD-1 1 Panel gap"])
  hangar.run(ann, ["CLAIM AD-1 1", "DONE AD-1 1"])
  hangar.run(lee, ["REJECT AD-1 1 Paint"])
  for (request, status, reason) in [
    ("CLAIM", "held bob", "held:1:bob"),
    ("RELEASE", "rejected lee", "rejected:1:lee"),
    ("CLAIM", "held bob", "held:1:bob"),
    ("DONE", "done bob", "unsigned:1"),
  ] {
    hangar.run(bob, ["{request} AD-1 1"])
    expect hangar.send(ann, "STEPS AD-1") == "OK 1\n1 {status} *Remove panel | Paint"
    expect hangar.send(sue, "BLOCKED") == "OK 1\nAD-1 {reason}"
  }

  hangar.run(lee, ["SIGN AD-1 1"])
  expect hangar.send(ann, "STEPS AD-1") == "OK 0"
}

test "BLOCKED doesn't say that no step needs a stamp once one has been rejected" {
  var hangar = with_spar_card()
  hangar.run(sue, ["OPEN AD-2 1 Placard | Fit placard"])
  hangar.run(ann, ["CLAIM AD-2 1", "DONE AD-2 1"])
  expect hangar.send(sue, "BLOCKED AD-1") == "OK 1\nAD-2 no-first-inspector"
  hangar.run(lee, ["REJECT AD-2 1 Upside down"])
  expect hangar.send(sue, "BLOCKED AD-1") == "OK 1\nAD-2 rejected:1:lee"
}

test "BLOCKED warns as soon as nobody on the roster could close a card" {
  var hangar = with_finished_card()
  hangar.run(sue, ["OPEN AD-2 3 Placard | Fit placard", "OPEN AD-3 4 Engine | *Borescope"])
  hangar.run(joe, ["CLAIM AD-2 1 ANYWAY", "DONE AD-2 1"])
  expect hangar.send(sue, "BLOCKED AD-1") == """
    OK 2
    AD-2 no-first-inspector nobody-can-close:3
    AD-3 unclaimed:1 nobody-can-close:4
    """
}

test "BLOCKED lists 100 cards at a time" {
  var hangar = with_spar_card()
  for number in 100..200 { hangar.run(sue, ["OPEN C-{number} 1 Title | *Step"]) }

  first_page = hangar.send(sue, "BLOCKED")
  expect first_page.starts_with("OK 100 more\nAD-1 ")
    and first_page.ends_with("\nC-198 unclaimed:1")
  expect hangar.send(sue, "BLOCKED C-198") == "OK 1\nC-199 unclaimed:1"
  expect hangar.send(sue, "BLOCKED AD-1").starts_with("OK 100\nC-100 ")
}

test "REWORK tells anyone of the steps that were sent back, and of nothing else" {
  var hangar = with_finished_card()
  hangar.run(sue, ["OPEN AD-0 9 Engine | Drain | *Borescope | Refill"])
  expect hangar.send(ann, "REWORK") == "OK 0"
  hangar.run(ann, ["CLAIM AD-0 2", "DONE AD-0 2"])
  hangar.run(ida, ["REJECT AD-1 1 Panel gap", "REJECT AD-1 2 Crack", "REJECT AD-0 2 Blurred"])
  hangar.run(bob, ["CLAIM AD-1 1"])
  expect hangar.send(each(ann, lee, sue), "REWORK")
    == "OK 2\nAD-0 rejected:2:ida\nAD-1 held:1:bob rejected:2:ida"

  hangar.run(bob, ["DONE AD-1 1", "CLAIM AD-1 2", "DONE AD-1 2"])
  hangar.run(lee, ["SIGN AD-1 2"])
  expect hangar.send(ann, "REWORK AD-0") == "OK 1\nAD-1 unsigned:1"
  hangar.run(lee, ["SIGN AD-1 1"])
  expect hangar.send(ann, "REWORK AD-0") == "OK 0"
  expect hangar.send(ann, "REWORK AD-0 AD-1").starts_with("ERR malformed ")
}

test "REWORK has 100 cards to a page, and doesn't count the cards between them" {
  var hangar = with_spar_card()
  for number in 0..=201 {
    id = "B{number.zero_pad(3)}"
    hangar.run(sue, ["OPEN {id} 1 Title | Step"])
    if number % 2 == 1 { continue }
    hangar.run(ann, ["CLAIM {id} 1", "DONE {id} 1"])
    hangar.run(lee, ["REJECT {id} 1 Loose"])
  }

  first_page = List.filled_by(100, i => "B{(2 * i).zero_pad(3)} rejected:1:lee").join("\n")
  expect hangar.send(ann, "REWORK") == "OK 100 more\n{first_page}"
  expect hangar.send(ann, each("REWORK B198", "REWORK B199")) == "OK 1\nB200 rejected:1:lee"
  expect hangar.send(ann, "REWORK B000").starts_with("OK 100\nB002 ")
}
