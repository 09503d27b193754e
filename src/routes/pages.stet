// What the routes that list things have in common.
import json { Json }
import server/http
import server/store

pub type PageSize = Int where 1 <= it <= 500
pub data Wanted is http.Query { from: Text = "", limit: PageSize = 100 }

// `next` is the following page's `from`, and is left out of the last page.
pub data Page<Item: Owned> { items: List<Item>, next: Text? }
pub Page<Item: Json> is Json

pub fn Page.new(take page: store.Page<Item>) -> Page<Item> {
  Page { items: page.items, next: page.next }
}
