import widgets/dialog
import widgets/shortcuts
import ./keys

pub view Help(on.close) {
  <dialog.Dialog class="help" aria-label="How it works" on.close={on.close()}>
    <h2 tabindex="-1" autofocus>"How it works"</h2>
    <p>
      "You choose when each batch is due, and whether each of its stages is pinned to one vessel or takes the first that’s free. The page works out the rest."
    </p>
    <ul>
      <li>"A finished mix stays in its vessel until its next vessel and a pump are both free."</li>
      <li>
        "A transfer has the source, the destination and a pump together. The last one goes to the filling line, which is always free."
      </li>
      <li>
        "A first-free stage stays in its batch’s vessel if that can do it, and otherwise takes the topmost empty one that can. Nothing is reserved."
      </li>
      <li>
        "A recipe can limit a stage to some of its kind of vessel, and no other is ever used."
      </li>
      <li>
        "A vessel that’s out of service takes no batch. Untick its box in Plant to take it out."
      </li>
      <li>"No vessel holds two batches, so two full vessels can’t trade contents."</li>
      <li>
        "If two could move at once, a mix in a vessel goes before a new batch, and then the longer wait goes first."
      </li>
    </ul>
    <h3>"Moving things"</h3>
    <p>
      "Drag a stage sideways to change when its batch is due, or up and down to pin it to another vessel. Click it to make it first free. On a touch screen, hold it for a moment first."
    </p>
    <p>
      "The arrow keys move the stage that has the focus, by five minutes, or with Shift by an hour."
    </p>
    <shortcuts.Sheet commands={keys.commands}/>
    <footer><button class="primary" on.click={on.close()}>"Close"</button></footer>
  </dialog.Dialog>
}
