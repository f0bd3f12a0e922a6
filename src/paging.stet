// Long lists are sent a page at a time. A page's `next` is the `cursor` for the one after it.
import json { Json }
import server/http
import server/store

pub type PageSize = Int where 1 <= it <= 200

pub data Wanted is http.Query { cursor: Text = "", limit: PageSize = 50 }

pub data Paged<T> { items: List<T>, next: Text? }
pub Paged<T: Json> is Json { writes_null = true }

pub fn reply<T: Owned>(take page: store.Page<T>) -> Paged<T> {
  Paged { items: take page.items, next: take page.next }
}
