import icons { Icon }
import widgets/dialog
import widgets/toasts
import widgets/tooltips
import ./chart/chart { Chart }
import ./chart/gesture
import ./desk
import ./floor/floor { Floor }
import ./inspector { Inspector }
import ./keys
import ./preview { FirstFreeButton, PreviewBanner, TankButton }
import ./recipes/shelf { Shelf }
import ./report/figures { Figures }
import ./report/problems { Problems }
import ./report/waits { Waits }
import ./selection
import ./toolbar { Toolbar }
import ./unread { UnreadNotice }

view Page() {
  <div
    class="app"
    class.dragging={gesture.is_dragging}
    style.min-height="{gesture.least_page_height}px"
    on.keydown={keys.press(event)}
    on.touchmove={if gesture.is_dragging { event.prevent_default() }}
  >
    <header class="masthead">
      <span class="logo"><Icon name={icons.paint_bucket}/></span>
      <hgroup>
        <h1>"Batches Waiting for Vessels"</h1>
        <p>"A finished mix has nowhere to wait but the vessel that it’s in."</p>
      </hgroup>
      <Toolbar/>
    </header>
    <main>
      <UnreadNotice/>
      <Shelf/>
      <section
        class="sheet board"
        class.previewing={desk.is_previewing}
        aria-label="Chart of vessels"
      >
        <header><Figures/><div class="row"><FirstFreeButton/><TankButton/></div></header>
        if desk.preview_kind is some(kind) { <PreviewBanner kind={kind}/> }
        <Chart/>
        if selection.batch is some(batch) { <Inspector key={batch} batch={batch}/> }
      </section>
      <div class="pair"><Problems/><Floor/></div>
      <Waits/>
    </main>
    <gesture.DragNote/>
    <dialog.ConfirmDialog/>
    <toasts.ToastList/>
    <tooltips.Tooltips/>
  </div>
}
