// All of the teacher's faults, with the links between them.
import ./causes { Links }
import ./fault { Fault, FaultId, ListedFault }

pub data Chart { faults: List<ListedFault>, links: Links }

pub fn Chart.fault(self, id: FaultId) -> Fault? {
  @faults.first_where(listed => listed.id == id)?.fault
}

// A page's chart can be a moment older than the id, and then there's no name to show.
pub fn Chart.name_of(self, id: FaultId) -> Text { @fault(id)?.name else "" }

// The faults along a chain of links, as in "Narrow stance → Locked knees".
pub fn Chart.chain_text(self, cause: FaultId, effect: FaultId) -> Text {
  causes.chain(@links, cause, effect).map(id => @name_of(id)).join(" → ")
}
