// Getting the log out of the browser, and replacing it.
import browser
import icons { Icon }
import json
import router
import uploads
import widgets/dialog
import widgets/toasts
import ../explain
import ../rules/entries { Mistake }
import ../rules/hatchery { Hatchery }
import ../rules/refusals { Refusal }
import ../rules/restoring { HalfCheck }
import ../state

data Unrestorable { reason: Text }

fn as_restored(backup: Hatchery) -> Hatchery {
  state.refresh_today()
  restoring.from_backup(backup, state.today) catch problem {
    reason = match problem {
      Refusal(refusal) => explain.refusal_of_backup(refusal)
      Mistake(mistake) => explain.mistake(mistake)
      HalfCheck(found) => explain.half_check(found)
    }

    fail Unrestorable { reason }
  }
}

// The browser's log may hold what a restore refuses. That's easy to mend now, and hard once the
// file is the only copy.
pub fn download_backup() {
  Files.download(File([json.encode(state.log)], "duck-egg-log-{state.today}.json"))
  _ = as_restored(state.log) catch problem {
    warning =
      "This backup couldn't be restored. {problem.reason} Correct that, and download another."
    toasts.show(warning, kind: :warning, duration: 0s)
  }
}

fn restore(file: File) {
  text = await Files.read_text(file)
  backup = json.try_decode<Hatchery>(text else "")
    else return state.show_problem("That file can't be read as a backup, so nothing has changed.")

  restored = as_restored(backup) catch problem {
    return state.show_problem("That backup wasn't restored. {problem.reason}")
  }

  detail =
    "The backup has {tray_count(restored)}. The log that it replaces has {tray_count(state.log)}."
  if await dialog.confirm(
    "Restore this backup?",
    detail: detail,
    accept: "Restore",
    is_destructive: true,
  ) {
    state.replace_log("Restored the backup.", restored)
  }
}

pub action start_afresh() {
  skip if running

  title = if state.log.is_sample { "Erase the sample?" } else { "Erase the whole log?" }
  detail = "Its settings, its incubators and {tray_count(state.log)} will go, with anything that you've added."
  if await dialog.confirm(title, detail: detail, accept: "Erase", is_destructive: true) {
    state.replace_log("Started an empty log.", Hatchery())
    router.push("/")
  }
}

fn tray_count(log: Hatchery) -> Text { log.trays.size.with_noun("tray", "trays") }

pub view Backups() {
  var chosen: File? = none
  var set_aside: Text? = none

  task look_for_unreadable_log {
    restart on state.is_unreadable

    @set_aside = state.set_aside_text()
  }

  // A question that's asked from the file button's own handler can be declined before it's seen,
  // with a notice that the page has changed. So a task asks it.
  task restore_chosen {
    run while @chosen is not none

    await restore(@chosen else return)
    @chosen = none
  }

  <article class="card stack">
    <h2>"Your data"</h2>
    <p>
      "The log is kept only in this browser. A backup keeps it safe, and can move it to another device."
    </p>
    <div class="row">
      <button on.click={download_backup()}><Icon name={icons.download}/>"Download a backup"</button>
      <uploads.FileButton accept=".json" multiple={false} on.files={@chosen = value.first()}>
        <Icon name={icons.upload}/>"Restore a backup"
      </uploads.FileButton>
      if @set_aside is some(text) {
        <button on.click={Files.download(File([text], "unreadable-log.json"))}>
          "Download the unreadable log"
        </button>
      }
      <button class="ghost danger end" on.click={start_afresh()}>"Erase the log"</button>
    </div>
  </article>
}
