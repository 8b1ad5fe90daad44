// The circle that most scenes with the common faults start from.
import server/scenarios { TestClient }
import ./account { signed_in }
import ./common_faults
import ./people { invited }
import ./students { StudentPage }

// Ann and Cy are students, and Bo is a senior member.
pub data Circle {
  teacher: TestClient,
  ann: TestClient,
  bo: TestClient,
  cy: TestClient,
  ann_id: Text,
  bo_id: Text,
  cy_id: Text,
}

// Nothing has been noted. Cy is invited first, so that a list isn't in order of name by chance.
pub fn new_circle() -> Circle {
  teacher = signed_in("teacher")
  teacher.send(Server.common_faults.load(:english))
  ((cy, cy_id), (ann, ann_id), (bo, bo_id)) =
    (invited("Cy"), invited("Ann"), invited("Bo", :senior))
  Circle { teacher, ann, bo, cy, ann_id, bo_id, cy_id }
}

// A student's record, as the teacher is sent it.
pub fn Circle.page(self, student_id: Str) -> StudentPage {
  @teacher.send(Server.students.page(student_id))
}
