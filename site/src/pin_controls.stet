// What the teacher sees of a pin, and her button for it.
import icons { Icon }
import locale
import messages { translate }
import ../../share/fault { FaultId }
import ../../src/pins

table Say                                    | text: Literal? {
  pin(name: Text)                            | `Pin {name}`
  unpin(name: Text)                          | `Unpin {name}`
  waits_to_open(name: Text)                  | `The pin on {name} is waiting until that fault is open again.`
  waits_for_causes(name: Text, causes: Text) | `The pin on {name} is waiting, because it's explained by {causes}.`
}

Say is translated

pub view Pinned() {
  <span class="badge warning">{translate("Pinned")}</span>
}

pub view PinButton(student_id: Str, fault_id: FaultId, name: Str, is_pinned: Bool, ...button) {
  <button
    aria-label={if is_pinned { say(:unpin(name)) } else { say(:pin(name)) }}
    on.click={
      if is_pinned {
        await Server.pins.unpin(student_id, fault_id)
      } else {
        await Server.pins.pin(student_id, fault_id)
      }
    }
    ...
  >
    if is_pinned {
      <Icon name={icons.pin_off}/>{translate("Unpin")}
    } else {
      <Icon name={icons.pin}/>{translate("Pin")}
    }
  </button>
}

// `causes` has the names of the open faults that hold it up, and is empty if its fault isn't open.
pub view WaitingPin(student_id: Str, fault_id: FaultId, name: Str, causes: List<Text>) {
  <div class="alert warning waiting-pin">
    <p>
      if causes.is_empty() {
        {say(:waits_to_open(name))}
      } else {
        {say(:waits_for_causes(name, locale.list(causes)))}
      }
    </p>
    <PinButton student_id={student_id} fault_id={fault_id} name={name} is_pinned={true}/>
  </div>
}
