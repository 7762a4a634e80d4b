// How the roster works, and a plea for crews that anyone can pass on.
import browser
import widgets/toasts
import ../../src/harbor { Harbor }
import ./wording

pub view ClubRule(harbor: Harbor) {
  fn copy_appeal() {
    if await Clipboard.write(appeal(harbor, browser.window.location.origin)) {
      toasts.show("Copied. Paste it into the club's chat.", kind: :success)
    } else {
      toasts.show("This browser wouldn't copy it.", kind: :error)
    }
  }

  <div class="card stack">
    <h2>"No crew, no racing"</h2>
    <p>
      "Each safety boat with a driver and a helper opens {wording.places(harbor.cover)}, which go in the order of entry."
    </p>
    <p>"Any member can help. Drivers are approved by the organizer."</p>
    if not (harbor.is_over or harbor.beach.is_empty() or harbor.moored.is_empty()) {
      <button on.click={await copy_appeal()}>"Copy an appeal for crews"</button>
    }
  </div>
}

// It names no child, since it may be pasted anywhere.
fn appeal(harbor: Harbor, link: Str) -> Text {
  needs = harbor.moored.map(boat => "{boat.name} needs {wording.crew_needed(boat)}.").join(" ")
  waiting = wording.children(harbor.beach.size)
  "{harbor.regatta.title}: {waiting} can't race until we have more safety crews. {needs} Take a seat at {link}"
}
