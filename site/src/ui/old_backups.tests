// Backups that earlier versions of the page wrote.

// This is from before there were roll calls. Its meeting was held with Bea and Bodo, though the
// same lists and absences would seat Arne and Bea.
pub const held_backup: Str = embed "held_backup.json"

// This is from before anyone could come after all. It has Werk Nord's meeting, for which Anton is
// excused and Arne didn't come.
pub const roll_call_backup: Str = embed "roll_call_backup.json"
