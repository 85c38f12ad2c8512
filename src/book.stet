// Everything that the firm's files define.
import ./calendar_syntax { Calendars }

pub data Book { calendars: Calendars = Map() }
