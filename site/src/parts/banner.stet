// Says so, on every screen, whenever what's showing isn't the person's own saved log.
import browser
import router
import ../state
import ./backups

pub view Banner() {
  // Changes that couldn't be saved outlast a move to another screen, but not a reload.
  live leaving = router.hold_before_leaving(state.has_save_failed, "Lose your latest changes?")

  task allow_other_screens {
    run while @leaving.is_held

    @leaving.go_on()
  }

  if state.has_save_failed {
    <div class="alert danger banner" role="alert">
      <span>
        "This browser couldn't save your latest changes. They'll be lost when the page is closed."
      </span>
      <button class="small" on.click={backups.download_backup()}>"Download them now"</button>
    </div>
  } else if state.is_unreadable {
    <div class="alert danger banner" role="alert">
      <span>
        "Your saved log can't be read, so this is the sample. Keep a copy before you change anything."
      </span>
      <button
        class="small"
        on.click={Files.download(File([state.saved_text()], "unreadable-log.json"))}
      >
        "Download the saved log"
      </button>
    </div>
  } else if state.log.is_sample {
    <div class="alert primary banner">
      <span>
        <b>"This is a sample hatchery. "</b>"Try anything, and then start with your own trays."
      </span>
      <button class="small" on.click={backups.start_afresh()}>"Start my own log"</button>
    </div>
  }
}
