import ./fixtures { march, notice_for }
import ./invitation { AgendaLine }

fn for_bea() -> Invitation {
  Invitation {
    person: 1,
    name: "Bea",
    email: "",
    is_substitute: true,
    notice: notice_for(march(9)),
    is_for_items_only: false,
    agenda: [
      AgendaLine { number: 1, title: "Kantine", takes_part: true },
      AgendaLine { number: 2, title: "Versetzung", takes_part: false },
    ],
  }
}

test "a German invitation marks the item that its reader has to leave for" {
  letter = write(Mailing { invitation: for_bea(), status: :outdated }, "Hansa", :german)
  expect letter.subject == "Geänderte Einladung: Regular meeting, 09.03.2027"
  expect letter.body == """
    Guten Tag Bea,

    hiermit lade ich dich als Ersatzmitglied zur Betriebsratssitzung ein.

    Wann: 09.03.2027, 09:05 Uhr
    Wo: Room 2

    Tagesordnung:
    1. Kantine
    2. Versetzung (ohne dich)

    {Phrase.request.german}

    Mit kollegialen Grüßen
    Betriebsrat Hansa
    """
}

test "a withdrawal names the meeting, and has no agenda" {
  letter = write(Mailing { invitation: for_bea(), status: :withdrawn }, "Hansa", :english)
  expect letter.subject == "Invitation withdrawn: Regular meeting, 9 March 2027"
  expect letter.body.contains(
    "Please don't attend.\n\nWhen: 9 March 2027, 09:05\nWhere: Room 2\n\nKind"
  )
}
