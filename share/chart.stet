// All of the teacher's faults, with the links between them.
import ./causes { Links }
import ./fault { Fault, FaultId, ListedFault }

pub data Chart { faults: List<ListedFault>, links: Links }

pub fn Chart.fault(self, id: FaultId) -> Fault? {
  @faults.first_where(listed => listed.id == id)?.fault
}

// A page's chart can be a moment older than the id, and then there's no name to show.
pub fn Chart.name_of(self, id: FaultId) -> Text { @fault(id)?.name else "" }

// The faults along a chain of links, as in "Narrow stance → Locked knees".
pub fn Chart.chain_text(self, cause: FaultId, effect: FaultId) -> Text {
  causes.chain(@links, cause, effect).map(id => @name_of(id)).join(" → ")
}

// The faults that have a cause or an effect.
pub fn Chart.linked(self) -> List<FaultId> {
  ids = @faults.map(listed => listed.id)
  ids.filter(id => @links.any(link => link.cause == id or link.effect == id))
}

// The faults that aren't among these, but are on a chain from one of them to another.
pub fn Chart.between(self, ids: [FaultId]) -> List<FaultId> {
  downstream = Set.of(ids.flat_map(id => causes.effects_of(@links, id).keys())).keys()
  downstream.filter(id => not ids.has(id) and causes.effects_of(@links, id).any(it => ids.has(it)))
}

// A fault, with all that leads to it and all that it leads to.
pub fn Chart.family_of(self, id: FaultId) -> List<FaultId> {
  effects = causes.effects_of(@links, id)
  @linked()
    .filter(other => other == id or effects.has(other) or causes.effects_of(@links, other).has(id))
}
