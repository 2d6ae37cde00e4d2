// Drops the links of an order that follow from the others. A table repeats each link of an axis for
// every level of the other axes, and every cut has to look at them all.
part of order

// Finding every such link would take quadratic time in a large order. So the search from a number
// may follow this many links for each of its own, plus its share of `shared_steps`. That's enough
// for a search of everything if the order is small, or if most of what follows is listed.
const steps_per_link = 16
const shared_steps = 1 << 24

// The links that have been kept so far, and some of what they're known to imply.
type Reduction {
  kept: Order,
  successors: List<List<Size>>,

  // For each number, the latest one whose search has reached it, or else itself.
  reached_from: List<Size>,
}
  claim @successors.size == @kept.size and @reached_from.size == @kept.size
  claim every from, nexts in @successors {
    every next in nexts { next < @kept.size and @kept.leads(from, next) }
  }
  claim every at, from in @reached_from { from < @kept.size and @kept.leads(from, at) }

// The same order, without the links that were found to follow from the others.
pub fn Order.reduced(self) -> Order {
  claim result.is_same_as(self)

  var depths = List.filled(@size, 0), deepest = List.filled(@size, 0)
  var budgets = List.filled(@size, shared_steps / max(@size, 1)), turns = List.filled(@size, 0)
  for at, link in @links {
    depths[link.worse] = max(depths[link.worse], depths[link.better] + 1)
    budgets[link.better] += steps_per_link
    turns[link.better] = at
  }

  for link in @links {
    deepest[link.better] = max(deepest[link.better], depths[link.worse])
  }

  var reduction = Reduction {
    kept: Order { size: @size, links: [] },
    successors: List.filled(@size, List<Size>()),
    reached_from: List.filled_by(@size, at => Size(at)),
  }

  // The last numbers go first, so that a search follows only links that are kept. Each takes its
  // shortest links first, since those imply the longer ones.
  links = @links.sorted_by(link => (-turns[link.better], depths[link.worse]))
  for done, link in links {
    invariant every one in links[..done] { reduction.kept.leads(one.better, one.worse) }

    if reduction.reached_from[link.worse] == link.better { continue }

    proof link_leads(self, link.better, link.worse)
    reduction.keep(link)
    reduction.search(link, depths, deepest[link.better], edit budgets[link.better])
  }

  spec found = reduction.kept
  proof implying_links_lead_alike(self, found)

  // The solver's speed depends on how the links are listed, so they go back as an axis lists them.
  kept = reduction.kept.links.sorted_by(link => (turns[link.better], link.worse))
  reduced = Order { size: @size, links: kept }
  prove every link in found.links { reduced.leads(link.better, link.worse) }
  proof implying_links_lead_alike(reduced, found)
  reduced
}

fn Reduction.keep(edit self, link: Link) {
  proved require link.better < @kept.size and link.worse < @kept.size
  claim @kept.size == old @kept.size and @kept.links == old @kept.links + [link]
  claim @kept.leads(link.better, link.worse)
  claim every a in 0..@kept.size {
    every b in 0..@kept.size { @kept.leads(a, b) or not (old @kept).leads(a, b) }
  }

  spec before = @kept
  @kept.links.push(link)
  prove every a in 0..@kept.size {
    every b in 0..@kept.size { @kept.leads(a, b) or not before.leads(a, b) }
  } by {
    if before.leads(a, b) { implied_links_lead(before, @kept, a, b) }
  }

  @successors[link.better].push(link.worse)
}

// Marks what a link leads on to, down to some depth, while the budget lasts.
fn Reduction.search(edit self, link: Link, depths: [Int], deepest: Int, edit budget: Int) {
  proved require link.better < @kept.size and link.worse < @kept.size
  proved require @kept.leads(link.better, link.worse)
  claim identical(@kept, old @kept)

  var pending: List<Size> = [link.worse]
  while pending.pop() is some(at) {
    invariant every one in pending { one < @kept.size and @kept.leads(link.better, one) }

    if depths[at] >= deepest or @successors[at].size > budget { continue }

    budget -= @successors[at].size
    for next in @successors[at] {
      if @reached_from[next] == link.better { continue }

      proof leads_on(@kept, link.better, at, next)
      @reached_from[next] = link.better
      pending.push(next)
    }
  }
}
