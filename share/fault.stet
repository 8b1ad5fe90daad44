// A fault, as the teacher describes it. A form shows the message that follows each `where`.
import json { Json }
import unicode

// Faults are numbered in the order that the teacher listed them.
pub type FaultId = Int

pub type FaultName = Text
  where not unicode.trim(it).is_empty() and it.char_count() <= 60,
    "Enter a name of up to 60 characters."

pub type Guidance = Text where it.char_count() <= 500, "Keep this to 500 characters."

// These go from the ground up, which is the order in which a posture is checked.
pub type BodyArea = feet | legs | waist | arms | head | breath

pub data Fault {
  name: FaultName,
  area: BodyArea = :feet,
  sign: Guidance,  // What a senior member should look for.
  cue: Guidance,   // How a student should practice.
}

// The teacher writes all of a fault, and whoever sees the list may read all of it.
pub Fault is Json

pub data ListedFault { key id: FaultId, fault: Fault }
