// The routes for an owner's own reports.
import error
import json { Json }
import server/http { Request, SignedIn }
import server/verbs { Verbs }
import ./access
import ./paging { Paging }
import ./report { Report, Summary }
import ./state { database }

pub fn add_routes(edit router: http.Router<Text>) {
  router.read("GET /reports", list)
  router.read("GET /reports/:day", show)
}

data SummaryPage { reports: List<Summary>, next: Text? }
SummaryPage is Json { writes_null = true }

// The latest day comes first.
fn list(caller: SignedIn<Text>, request: Request, paging: Paging) -> SummaryPage {
  database.read(request, state => {
    rows = state.reports.all().under(caller.id).reversed()
    page = rows.page(
      paging.from,
      paging.limit,
      (_, stored) => access.read_report(caller, stored)?.summary,
    )
    SummaryPage { reports: page.items, next: page.next }
  })
}

fn show(caller: SignedIn<Text>, request: Request, day: Int) -> Report {
  database.read(request, state => {
    stored = error.found(state.reports.get((caller.id, day)))
    error.found(access.read_report(caller, stored))
  })
}
