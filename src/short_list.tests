// A list of just five faults, for scenes that don't need the common ones.
import server/scenarios { TestClient }
import ./account { signed_in }
import ./faults { add_fault }
import ./links

pub data ShortIds { stance: Int, knees: Int, shoulders: Int, rushing: Int, breath: Int }

// Its ids are written as `short.rushing`, since a plain `rushing` is that common fault's.
pub const short = ShortIds { stance: 1, knees: 2, shoulders: 3, rushing: 4, breath: 5 }

pub fn teacher_with_chart() -> TestClient {
  teacher = signed_in("teacher")
  add_chart(teacher)
  teacher
}

// Lists those five faults. The stance leads to the knees and those to the shoulders, and rushing
// leads to held breath.
pub fn add_chart(teacher: TestClient) {
  for name in ["Narrow stance", "Locked knees", "Tense shoulders", "Rushing", "Held breath"] {
    _ = add_fault(teacher, name)
  }

  teacher.send(Server.links.add(short.stance, short.knees))
  teacher.send(Server.links.add(short.knees, short.shoulders))
  teacher.send(Server.links.add(short.rushing, short.breath))
}
