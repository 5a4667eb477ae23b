// All the words that the page has in both English and German.
import ./roll_call { Reply }

pub table Phrase     | english: Str                   | german: Str {
  council            | "Works council of"             | "Betriebsrat"
  item               | "item"                         | "TOP"
  items              | "items"                        | "TOP"

  // The letters.
  invitation         | "Invitation"                   | "Einladung"
  changed            | "Changed invitation"           | "Geänderte Einladung"
  withdrawn          | "Invitation withdrawn"         | "Rücknahme der Einladung"
  greeting           | "Dear"                         | "Guten Tag"
  when               | "When"                         | "Wann"
  place              | "Where"                        | "Wo"
  agenda             | "Agenda"                       | "Tagesordnung"
  agenda_follows     | "The agenda will follow."      | "Die Tagesordnung folgt."
  without_you        | "without you"                  | "ohne dich"
  regards            | "Kind regards"                 | "Mit kollegialen Grüßen"
  invites_member     | "You are invited to this works council meeting." | "hiermit lade ich dich zur Betriebsratssitzung ein."
  invites_substitute | "You are invited to this works council meeting as a substitute member." | "hiermit lade ich dich als Ersatzmitglied zur Betriebsratssitzung ein."
  invites_for_items  | "You are invited as a substitute member, for the items below only." | "hiermit lade ich dich als Ersatzmitglied nur zu den folgenden Punkten ein."
  withdraws          | "Your invitation to this works council meeting is withdrawn. Please don't attend." | "ich nehme deine Einladung zu dieser Betriebsratssitzung zurück. Bitte nimm nicht teil."
  request            | "If you can't attend, please tell me at once and say why, so that I can invite a substitute." | "Falls du verhindert bist, teile mir das bitte unverzüglich unter Angabe der Gründe mit, damit ich ein Ersatzmitglied laden kann."

  // The attendance list.
  attendance_list    | "Attendance list"              | "Anwesenheitsliste"
  role               | "Role"                         | "Funktion"
  sits_for           | "Sits for"                     | "Nimmt teil"
  attended           | "Attended"                     | "Teilnahme"
  signature          | "Signature"                    | "Unterschrift"
  nobody_sits        | "Nobody sits at this meeting." | "An dieser Sitzung nimmt niemand teil."
  member             | "Member"                       | "Mitglied"
  excused_member     | "Member, excused"              | "Mitglied, entschuldigt"
  member_after_all   | "Member, came after all"       | "Mitglied, doch erschienen"
  substitute         | "Substitute"                   | "Ersatzmitglied"
  whole_meeting      | "The whole meeting"            | "Die ganze Sitzung"
  only               | "Only"                         | "Nur"
  all_but            | "All but"                      | "Alle außer"

  // Its figures.
  out_of             | "of"                           | "von"
  people_present     | "present"                      | "anwesend"
  seats_filled       | "seats filled"                 | "Sitzen besetzt"
  no_quorum          | "no quorum"                    | "nicht beschlussfähig"

  // Its corrections.
  corrections        | "Corrections"                  | "Berichtigungen"
  changed_from       | "from"                         | "von"
  changed_to         | "to"                           | "zu"
  opening_quote      | "“"                            | "„"
  closing_quote      | "”"                            | "“"
  missed             | "missed"                       | "ohne"

  // The answers in a roll call, which in English are as the screens label them.
  present            | Reply.present.label            | "Anwesend"
  did_not_come       | Reply.did_not_come.label       | "Nicht erschienen"
  excused_late       | Reply.excused_late.label       | "Zu spät entschuldigt"
  not_reached        | Reply.not_reached.label        | "Nicht rechtzeitig erreicht"
  not_needed         | Reply.not_needed.label         | "Erschienen, nicht benötigt"
  excused            | Reply.excused.label            | "Entschuldigt"
  came_after_all     | Reply.came_after_all.label     | "Doch erschienen"
}

pub table phrase_for(reply: Reply) -> Phrase {
  :present        => :present
  :did_not_come   => :did_not_come
  :excused_late   => :excused_late
  :not_reached    => :not_reached
  :not_needed     => :not_needed
  :excused        => :excused
  :came_after_all => :came_after_all
}
