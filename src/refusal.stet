// Why a command was refused. The clerk gets "ERR", the case's name and its message.
pub table Refusal | message: Str {
  unknown         | "That isn't a command. Connect again, and send HELP for a list."
  arguments       | "Those aren't the command's arguments. HELP lists them."
  bad_label       | "An account or a serial is 1 to 32 letters, digits or hyphens."
  bad_date        | "A date is written YYYY-MM-DD, from 1970 on."
  bad_month       | "A month is written YYYY-MM."
  bad_digits      | "A dial has 4 to 8 digits."
  bad_figure      | "A figure is a whole number below a billion. Only those in READ, and the final ones in REPLACE, may end in a point and 1 to 3 digits."
  future          | "That date hasn't come yet."
  too_many_digits | "The meter's dials can't show those figures."
  exists          | "That account is already open."
  missing         | "There's no such account."
  too_early       | "The account already has a reading that's as recent as that."
  no_reading      | "No stored reading matches that."
  meter_figures   | "That date has only a meter's first or final figures, which can be amended."
  same_serial     | "That meter is already fitted."
  covered         | "That month has already been read or estimated."
  no_question     | "There's no question to answer. A proposal takes CONFIRM or CANCEL."
  no_proposal     | "There's no proposal to confirm."
  unusual         | "That use is unusual. If it's right, send CONFIRM UNUSUAL."
  stale           | "The account has had a reading stored since. Enter this one again."
  full            | "There's no room for more."
}
