// All of the teacher's faults, with the links between them.
import ./causes { Links }
import ./fault { FaultId, ListedFault }

pub data Chart { faults: List<ListedFault>, links: Links }

// A fault that has just been deleted has no name.
pub fn Chart.name_of(self, id: FaultId) -> Text {
  @faults.first_where(listed => listed.id == id)?.fault.name else ""
}

// The faults along a chain of links, as in "Narrow stance → Locked knees".
pub fn Chart.chain_text(self, cause: FaultId, effect: FaultId) -> Text {
  causes.chain(@links, cause, effect).map(id => @name_of(id)).join(" → ")
}
