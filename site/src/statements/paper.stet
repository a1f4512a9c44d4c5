// What every printed sheet has at its top.
import locale
import ../store

pub view Letterhead(kind: Str, title: Str, children: view()) {
  <header class="letterhead">
    <div>
      <p class="kind">"{kind} · {store.details.title}"</p>
      <h2>{title}</h2>
      <p class="muted">
        "{locale.date(store.period.first_day())} to {locale.date(store.period.last_day())}"
      </p>
    </div>
    <p class="due">children()</p>
  </header>
}
