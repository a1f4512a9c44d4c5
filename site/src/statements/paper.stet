// What every printed sheet has at its top.
import locale
import ../rules/records { Issue }
import ../state/showing
import ../store

pub view Letterhead(kind: Str, title: Str, issue: Issue? = none, children: view()) {
  <header class="letterhead">
    <div>
      <p class="kind">
        if not showing.is_closed { <span class="draft">"Draft"</span> " " }
        {kind} if issue is some(it) { " {it.number}" } " · {store.details.title}"
      </p>
      <h2>{title}</h2>
      <p class="muted">
        "{locale.date(showing.period.first_day())} to {locale.date(showing.period.last_day())}"
      </p>
      if issue is some(it) {
        <p class="dates">"Issued {locale.date(it.issued)} · Due {locale.date(it.due)}"</p>
      }
    </div>
    <p class="due">children()</p>
  </header>
}
