// The query for one page of a list. `from` is the `next` of the page before.
import server/http

pub type PageSize = Int where 1 <= it <= 100
pub data Paging is http.Query { from: Text = "", limit: PageSize = 20 }
