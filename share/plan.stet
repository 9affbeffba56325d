// Everything that a planner has entered for one weekend. Only she is ever sent one of these.
import json { Json }
import time

// A form shows the message that follows each `where`.
pub type Name = Text
  where not it.is_blank() and it.char_count() <= 80, "Enter a name of up to 80 characters."

pub data Heading { title: Name, wedding_day: time.Date }

pub data Plan { heading: Heading }

pub Plan is Json
