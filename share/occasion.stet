// The kind of card that a verse is for.
pub table Occasion | label: Str {
  birthday         | "Birthday"
  love             | "Love"
  wedding          | "Wedding"
  new_baby         | "New baby"
  thank_you        | "Thank you"
  congratulations  | "Congratulations"
  get_well         | "Get well"
  sympathy         | "Sympathy"
  holidays         | "Holidays"
  just_because     | "Just because"
}
