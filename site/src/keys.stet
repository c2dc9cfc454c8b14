import ./rules/grid { Direction }

// An arrow with Alt, Ctrl or Command is left to the browser, which may use it to go back.
pub fn arrow_of(event: KeyEvent) -> Direction? {
  if event.alt or event.ctrl or event.meta { return none }
  Direction.from_name((try event.key.strip_prefix("Arrow")).lower_ascii())
}
