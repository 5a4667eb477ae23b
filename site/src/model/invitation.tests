import ./fixtures { id_of, ill, march, notice_for, roll_of }

// The agenda has one item, which concerns Bert.
fn due(absent: [Str], day: Int) -> List<Invitation> {
  roll = roll_of([(200, "Anna* Alma"), (100, "Bert* Bea")])
  items = [Item { id: 1, title: "Transfer", involved: [id_of(roll, "Bert")] }]
  absences = absent.map(name => ill(roll, name, march(day)))
  invitations(Plan(roll, absences, march(day), items), notice_for(march(day)), items)
}

fn statuses(now: [Invitation], sent: [Invitation]) -> Text {
  mailings(now, sent).map(it => "{it.invitation.name} {it.status.name}").join(", ")
}

test "a member who is involved in every item isn't invited" {
  expect statuses(due([], 9), []) == "Anna unsent, Bea unsent"
}

test "a substitute who is no longer needed has to be told" {
  expect statuses(due([], 9), due(["Anna"], 9)) == "Alma withdrawn, Anna unsent, Bea sent"
}

test "moving the meeting outdates every invitation" {
  expect statuses(due([], 10), due([], 9)) == "Anna outdated, Bea outdated"
}
