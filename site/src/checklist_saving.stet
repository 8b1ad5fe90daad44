// Saving what's entered on a checklist, and when its observer may leave it. Leaving goes like this:
// 1. A link or Back is held while a box is being saved, or a remark has unsaved text.
// 2. Each such remark's form then sends itself.
// 3. The move goes on once everything is saved. It's canceled if a box or a remark can't be, or if
//    they type again.
// 4. The checklist then takes nothing more, though it stays up until the next screen has loaded.
import calls { CallError }
import form_state
import messages { translate }
import router { hold_before_leaving }
import ../../share/fault { FaultId }
import ../../src/notes { MarkBox, Tick }

table Say                                        | text: Literal? {
  not_saved(box: Text, name: Text, reason: Text) | `Your change to “{box}” wasn't saved for {name}. {reason}`
  in_doubt(box: Text, name: Text)                | `Your change to “{box}” may not have been saved for {name}. Please check.`
}

Say is translated

// ## Leaving

pub helper checklist_exit(fault_ids: List<FaultId>) {
  live is_typing = fault_ids.any(id => form_state.is_dirty(remark_form_id(id)))
  live is_unsaved = @is_typing or save_box.running
  live move = hold_before_leaving(@is_unsaved, translate("Leave without saving your changes?"))
  pub live is_waiting = @move.is_held

  task leave_once_saved {
    run while @move.is_held

    failed_before = @failed_saves
    await until @failed_saves != failed_before or not @is_unsaved
    if @failed_saves == failed_before { @move.go_on() } else { @move.cancel() }
  }

  pub fn cancel() { @move.cancel() }
}

// Whether the next screen is loading. It's too late then to hold the move for a save.
pub live is_moving_on = router.url != router.shown_url()

// ## Ticks and the mark

pub type Box = tick(Tick) | mark(MarkBox)

pub const unsaved_box = "unsaved_box"  // The code of a notice from `save_box`.

// `save_box` stops running whether or not it worked, so this is how a held move learns of a
// failure. It's a count and not a flag, so that one from before the move, which they've already
// been told of, doesn't keep them there.
var failed_saves = 0

// A notice can outlast the checklist, so it says whose box it's about.
pub action save_box(box: Box, is_on: Bool, label: Text, student_name: Text) {
  overlap if running

  {
    match box {
      :tick(tick) => await Server.notes.set_seen(tick, is_on)
      :mark(mark) => await Server.notes.set_watched(mark, is_on)
    }
  } catch error {
    @failed_saves += 1
    message = if error.kind is :uncertain {
      say(:in_doubt(label, student_name))
    } else {
      say(:not_saved(label, student_name, error.message))
    }

    // After a sign-in, the page would reword a `:signed_out` notice, and drop the name.
    kind = if error.kind is :signed_out { calls.CallErrorKind.failed } else { error.kind }
    fail CallError { ..error, kind, message, code: unsaved_box }
  }
}

// ## Remarks

pub fn remark_form_id(fault_id: FaultId) -> HtmlName { "remark-{fault_id}" }

// What one remark's form does when its observer tries to leave.
pub helper remark_sender(form_id: HtmlName, exit: checklist_exit) {
  // Only a form's own handler has `form`, with what was typed and what that replaces. So this
  // presses Save, and a refusal or a change from another device is shown as it is for that.
  task send_to_leave {
    run while exit.is_waiting

    if form_state.is_dirty(form_id) { Window.click_match("#{form_id} > button", 0) }
  }

  // The form calls this if it isn't saved. It shows the reason, and may be far from the link that
  // was tapped.
  pub fn stay() {
    if exit.is_waiting { Window.scroll_into_view(form_id) }
    exit.cancel()
  }
}
