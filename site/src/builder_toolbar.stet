// What a teacher can do with a routine as a whole.
import calls
import icons { Icon }
import router
import widgets/dialog
import widgets/menus
import widgets/toasts
import ../../share/versions
import ../../src/drafts { OpenDraft }
import ../../src/releases { PreviousRelease }
import ./go_back_dialog { GoBackDialog }
import ./routine_forms { HeadingDialog }

// `draft` is the one that's saved, so a decision about it waits while `is_saving`.
pub view BuilderToolbar(draft: OpenDraft, is_ready: Bool, is_saving: Bool) {
  live decision = calls.deciding_on(draft)
  live status = versions.status_of(draft.plan, draft.released)
  var is_editing = false

  // This doesn't follow later changes, so the answer is always about what the teacher was asked.
  var asked_about: PreviousRelease? = none

  fn release() {
    await Server.releases.release(@decision.seen)
    toasts.show("Released. Your students can see it now.", kind: :success)
  }

  fn take_back() {
    detail = "Students won't see it until you release it again."
    if await dialog.confirm("Take this routine back?", detail: detail, accept: "Take it back") {
      await Server.releases.take_back(@decision.seen)
    }
  }

  fn discard_changes() {
    detail = "The routine goes back to what the students see."
    if await dialog.confirm(
      "Discard your changes?",
      detail: detail,
      accept: "Discard them",
      is_destructive: true,
    ) {
      await Server.releases.discard_changes(@decision.seen)
    }
  }

  fn delete() {
    detail = "It goes for good, for students too."
    if await dialog.confirm(
      "Delete this routine?",
      detail: detail,
      accept: "Delete it",
      is_destructive: true,
    ) {
      await Server.drafts.delete(@decision.seen)
      router.replace("/builder")
    }
  }

  <div class="row screen-only">
    <button on.click={@is_editing = true}><Icon name={icons.pencil}/>"Details"</button>
    if @status is :released {
      <a class="button" href="/routines/{draft.id}"><Icon name={icons.eye}/>"Students' view"</a>
    } else {
      <button class="primary" disabled={is_saving or not is_ready} on.click={await release()}>
        <Icon name={icons.send}/>
        if @status is :draft { "Release to students" } else { "Release changes" }
      </button>
    }
    <menus.Menu class="ghost icon" aria-label="More" disabled={is_saving}>
      view label() { <Icon name={icons.ellipsis}/> }
      if @status is :changed {
        <menus.MenuLink href="/routines/{draft.id}">"Students' view"</menus.MenuLink>
        <menus.MenuItem on.click={await discard_changes()}>"Discard changes"</menus.MenuItem>
      }
      if draft.has_previous {
        <menus.MenuItem on.click={@asked_about = await Server.releases.previous(draft.id)}>
          "Go back to the previous release"
        </menus.MenuItem>
      }
      if @status is not :draft {
        <menus.MenuItem on.click={await take_back()}>"Take back"</menus.MenuItem>
      }
      <menus.MenuItem on.click={await delete()}>"Delete"</menus.MenuItem>
    </menus.Menu>
  </div>
  if @is_editing {
    <HeadingDialog id={draft.id} heading={draft.plan.heading} on.close={@is_editing = false}/>
  }
  if @asked_about is some(previous) {
    <GoBackDialog previous={previous} on.close={@asked_about = none}/>
  }
}
