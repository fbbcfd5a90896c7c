// Where each edge is allowed to go, as its line is chosen.
import ./geometry { Span, Tolerance }
import ./sweep { Edge, EdgeId }

// An edge may go anywhere within the tolerance, unless it has been restrained.
pub data Limits { tolerance: Tolerance, restrained: Map<EdgeId, Span> = Map() }

pub fn Limits.on(self, edge: Edge) -> Span {
  @restrained.get(edge.id) else Span.around(edge.at, @tolerance)
}

pub fn Limits.is_restrained(self, edge: Edge) -> Bool { @restrained.has(edge.id) }

pub fn Limits.restrain(edit self, edge: Edge, limit: Span) { @restrained[edge.id] = limit }
