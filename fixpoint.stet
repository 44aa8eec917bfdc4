// Pushes facts along the edges of a graph, which may have cycles, until they settle.

pub module

import ./digraph
import ./order

pub type Graph = digraph.Graph
pub type Edge = digraph.Edge
pub type UnknownNode = digraph.UnknownNode
pub type Order = order.Order
