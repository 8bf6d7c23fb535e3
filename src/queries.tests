import ./hangar { ann, bob, with_spar_card }

test "STEPS lists the steps that remain, and who holds each" {
  var hangar = with_spar_card()
  expect hangar.send(bob, "STEPS AD-1") == "OK 2\n1 free - Remove panel\n2 free - *Inspect spar"
  hangar.run(ann, ["CLAIM AD-1 2"])
  expect hangar.send(bob, "STEPS AD-1") == "OK 2\n1 free - Remove panel\n2 held ann *Inspect spar"
  hangar.run(ann, ["DONE AD-1 2", "CLAIM AD-1 1", "DONE AD-1 1"])
  expect hangar.send(bob, "STEPS AD-1") == "OK 1\n2 done ann *Inspect spar"
}
