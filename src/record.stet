// What the book says about one student.
import time { Date }
import ../share/fault { FaultId }

pub type Remark = Text where it.char_count() <= 200, "Keep the remark to 200 characters."

// One person saw one fault at one practice. Only they and the teacher read the remark.
pub data Note { id: Text, fault_id: FaultId, observer_id: Text, day: Date, remark: Remark = "" }
