// Every list is asked for and sent in the same way.
import json { Json }
import server/http

pub type PageSize = Int where 1 <= it <= 200

pub data Wanted { from: Text = "", limit: PageSize = 50 }
pub Wanted is http.Query

// `next` is the `from` of the following page.
pub data Page<T> { items: List<T>, next: Text? }
pub Page<T: Json> is Json { writes_null = true }
