// What's true partway through building the graph, and searching it.
part of chains

spec fn has_user_added(node: Node, earlier: Node, added: u32, times: Int) -> Bool {
  node.site == earlier.site
    and (every user in node.users { user == added or earlier.users.has(user) })
    and every i: Int {
      node.users.count(user => user == i)
        == earlier.users.count(user => user == i) + if i == added { times } else { 0 }
    }
}

// Whether a tally has counted the settled parts, and so many more of this size.
spec fn Graph.is_tallied(
  self,
  tallies: [Tally],
  i: Int,
  settled: [Choice?],
  more: Int,
  size: Int,
) -> Bool {
  require 0 <= i < tallies.size and tallies.size == @tallies.size

  steps = @expansions[i].steps
  tallies[i].node == @tallies[i].node
    and tallies[i].helper == @tallies[i].helper
    and tallies[i].unsized_parts == unsized_count(steps, settled) - more
    and tallies[i].size == @tallies[i].size + parts_size(steps, settled) + more * size
}

proof fn nothing_settled(steps: [Step], settled: [Choice?]) {
  require every choice in settled { choice is none }
  claim unsized_count(steps, settled) == steps.count(step => step.site_ref is not none)
  claim parts_size(steps, settled) == 0
}

proof fn one_more_settled(
  steps: [Step],
  before: [Choice?],
  after: [Choice?],
  node: Int,
  size: Int,
) {
  require 0 <= node < before.size and before[node] is none and after.size == before.size
  require after[node] is some(choice) and choice.size == size
  require every other in 0..before.size { other == node or after[other] == before[other] }
  claim unsized_count(steps, after) == unsized_count(steps, before) - times_used(steps, node)
  claim parts_size(steps, after) == parts_size(steps, before) + times_used(steps, node) * size

  if steps.size > 0 {
    one_more_settled(steps[..steps.size - 1], before, after, node, size)
  }
}

spec fn Search.can_use(self, tally: Tally) -> Bool {
  tally.unsized_parts == 0 and if tally.helper is some(op) { @helpers.has(op) }
}

// Whether the choices are the smallest of these tallies that can be used.
spec fn Search.has_weighed(self, tallies: [Tally]) -> Bool {
  (every tally in tallies {
    if @can_use(tally) {
      tally.node < @choices.size
        and @choices[tally.node] is some(best)
        and best.size <= min(tally.size, layout.enormous)
    }
  })
    and every node, chosen in @choices {
      if chosen is some(choice) {
        choice.expansion < tallies.size
          and tallies[choice.expansion].node == node
          and @can_use(tallies[choice.expansion])
          and choice.size == min(tallies[choice.expansion].size, layout.enormous)
      }
    }
}
