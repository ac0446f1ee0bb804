// What a tire's history says of each change to it: its kind, and any note.
import json { Json }
import sql { Row }

pub type EventKind =
  | registered
  | inspected
  | moved
  | failed
  | repaired
  | released
  | scrapped
  | removed

pub EventKind is Json
pub EventKind is Row

pub type Note = Text where is_note(it), "must have 1 to 2000 characters, and not be blank"

fn is_note(text: Str) -> Bool { not text.is_blank() and text.char_count() <= 2_000 }
