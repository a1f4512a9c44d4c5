// The page's frame, and the choice of screen.
import calls { CallError }
import icons { Icon }
import widgets/dialog
import widgets/toasts
import widgets/tooltips
import ./forms/editor { Editor }
import ./parts/banner { Banner }
import ./parts/book_menu { BookMenu }
import ./screens/accounts_screen { AccountsScreen }
import ./screens/costs_screen { CostsScreen }
import ./screens/loads_screen { LoadsScreen }
import ./screens/road_screen { RoadScreen }
import ./screens/statements_screen { StatementsScreen }
import ./screens/what_if_screen { WhatIfScreen }
import ./state/history
import ./statements/printer { BrowserPrinter, Printer }
import ./store

with Printer = BrowserPrinter {}

table Screen | label: Str {
  road       | "Road"
  costs      | "Costs"
  loads      | "Loads"
  statements | "Statements"
  accounts   | "Accounts"
  what_if    | "What if"
}

// The screen is in the query string, so that a plain file host can serve every address.
view Home(screen: Screen = :road) at "/" {
  <title>"{screen.label} · {store.details.title}"</title>
  <div class="shell">
    <header>
      <a class="brand" href="/"><Icon name={icons.trees}/>"Forest Roads"</a>
      <nav>
        for it in Screen.all {
          <a href="/?screen={it.name}" aria-current={if it == screen { "page" }}>
            <ScreenIcon screen={it}/>{it.label}
          </a>
        }
      </nav>
      <div class="row tools"><UndoButtons/><BookMenu/></div>
    </header>
    <main class="screen">
      <Banner/>
      match screen {
        :road => <RoadScreen/>
        :costs => <CostsScreen/>
        :loads => <LoadsScreen/>
        :statements => <StatementsScreen/>
        :accounts => <AccountsScreen/>
        :what_if => <WhatIfScreen/>
      }
    </main>
    <Editor/>
    <dialog.ConfirmDialog/>
    <toasts.ToastList/>
    <tooltips.Tooltips/>
  </div>
}

view NotFound(error: CallError) at else {
  <main class="flow narrow"><h1>{error.message}</h1><a href="/">"Back to the road"</a></main>
}

view ScreenIcon(screen: Screen) {
  match screen {
    :road => <Icon name={icons.route}/>
    :costs => <Icon name={icons.shovel}/>
    :loads => <Icon name={icons.truck}/>
    :statements => <Icon name={icons.receipt_text}/>
    :accounts => <Icon name={icons.wallet}/>
    :what_if => <Icon name={icons.split}/>
  }
}

view UndoButtons() {
  <button
    class="ghost icon"
    aria-label="Undo the last change"
    data-tip="Undo"
    disabled={not history.can_undo}
    on.click={history.undo_change()}
  >
    <Icon name={icons.undo_2}/>
  </button>
  <button
    class="ghost icon"
    aria-label="Redo"
    data-tip="Redo"
    disabled={not history.can_redo}
    on.click={history.redo_change()}
  >
    <Icon name={icons.redo_2}/>
  </button>
}
