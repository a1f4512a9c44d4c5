// The page's frame, and the choice of screen.
import icons { Icon }
import widgets/dialog
import widgets/toasts
import widgets/tooltips
import ./forms/editor { Editor }
import ./parts/book_menu { BookMenu }
import ./screens/road_screen { RoadScreen }
import ./store

view Page() {
  <div class="shell">
    <header>
      <a class="brand" href="/"><Icon name={icons.trees}/>"Forest Roads"</a>
      <div class="row tools"><UndoButtons/><BookMenu/></div>
    </header>
    <main class="screen"><RoadScreen/></main>
    <Editor/>
    <dialog.ConfirmDialog/>
    <toasts.ToastList/>
    <tooltips.Tooltips/>
  </div>
}

view UndoButtons() {
  <button
    class="ghost icon"
    aria-label="Undo the last change"
    data-tip="Undo"
    disabled={not store.can_undo}
    on.click={store.undo_change()}
  >
    <Icon name={icons.undo_2}/>
  </button>
  <button
    class="ghost icon"
    aria-label="Redo"
    data-tip="Redo"
    disabled={not store.can_redo}
    on.click={store.redo_change()}
  >
    <Icon name={icons.redo_2}/>
  </button>
}
