// The inputs and replies that several routes share.
import error
import json { Json }
import sql { Row }
import unicode
import server/http
import server/owned

pub type Name = Text
  where is_name(it), "must be 1 to 100 printable characters, with no space at either end"

fn is_name(text: Str) -> Bool {
  1 <= text.char_count() <= 100
    and unicode.trim(text) == text
    and not text.char_list().any(char => char.is_unsafe_to_print())
}

pub fn name_taken() -> error.Error {
  error.conflict("That name is taken in this world.", code: "name_taken")
}

// Reads a list's `after` and `limit` from the query string.
pub type Paging = owned.Wanted<1000>

pub data InWorld is http.Query { world_id: Int? = none }
pub data Added is Json, Row { id: Int }
