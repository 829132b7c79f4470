import icons { Icon }
import ./chart/chart { Chart }

view Page() {
  <div class="app">
    <header class="masthead">
      <span class="logo"><Icon name={icons.paint_bucket}/></span>
      <hgroup>
        <h1>"Batches Waiting for Vessels"</h1>
        <p>"A finished mix has nowhere to wait but the vessel that it’s in."</p>
      </hgroup>
    </header>
    <main>
      <section class="sheet board" aria-label="Chart of vessels">
        <Chart/>
      </section>
    </main>
  </div>
}
