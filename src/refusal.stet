// Why a request was refused. A reply's `error` is the name of the case.
pub type Refusal =
  | not_open     // No field is open.
  | wrong_mode   // The command belongs to another mode.
  | bad_key      // That character can't be typed in the field's typing mode.
  | bad_text     // The text has a control character.
  | field_full   // The text would be longer than a field holds.
  | no_match     // There's no title to choose.
  | bad_request  // The line isn't a command. The connection is then closed.
  | busy         // The server has no room for the connection, which is then closed.
