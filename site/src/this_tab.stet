// Tells this tab from the others, even after a reload or a crash.
import browser
import page

const id_key = "tab"

pub var id: Text = Storage.get(:session, id_key) else page.uuid()

// A duplicate starts with its original's id. So each tab asks whether its id is in use as it opens,
// and takes another if so. It has to be the duplicate that does, since the browser writes a new
// tab's storage to disk much sooner than an old one's.
task stay_unique {
  _ = Storage.set(:session, id_key, @id)
  tabs = BroadcastChannel("tabs")
  tabs.post_message("anyone {@id}")
  loop {
    heard = (await tabs.next_message()).data?.as_text()
    if heard == "anyone {@id}" { tabs.post_message("taken {@id}") }
    if heard == "taken {@id}" {
      @id = page.uuid()
      _ = Storage.set(:session, id_key, @id)
    }
  }
}
