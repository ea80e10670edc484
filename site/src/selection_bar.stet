// Says how to select a sheet, and has the buttons for the one that's selected.
import ./dragging
import ./keyboard
import ./moves
import ./selection

pub view SelectionBar() {
  <div id="selection" on.keydown={keyboard.press_key(event)}>
    <p role="status">
      if selection.sheet is some(sheet) {
        <b>"Sheet {sheet.number} is selected."</b>
        <span class="wide-only">" Drag it, or use the arrow keys."</span>
      } else {
        "Click or tap a sheet's number to select it, or press Enter on the index."
      }
    </p>
    if selection.sheet is some(sheet) {
      // A drag works from the plan that it began with, so it would undo what these did meanwhile.
      <fieldset aria-label="Selected sheet" disabled={dragging.is_dragging}>
        <button class="small" on.click={moves.turn_sheet()}>"Turn"</button>
        <button class="small" disabled={not sheet.is_placed()} on.click={moves.release_sheet()}>
          "Release"
        </button>
        <button class="small" on.click={selection.pick(none)}>"Done"</button>
      </fieldset>
    }
  </div>
}
