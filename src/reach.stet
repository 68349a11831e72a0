// Searches a small graph, whose nodes are numbered from 0. Every question about where a piece can
// go, or whether it can get out, comes down to this.

// `links[from][to]` says whether there's a link from one node to the other.
pub spec fn is_square(links: [List<Bool>], size: Int) -> Bool {
  links.size == size and every row in links { row.size == size }
}

// A path's length. Unlike a plain Int in an `any`, it has no limit.
pub spec data Hops { count: Int }

// Whether some path of exactly `hops` links leads from a seed to this node.
pub spec fn has_path(links: [List<Bool>], is_seed: [Bool], node: Int, hops: Int) -> Bool {
  require is_square(links, is_seed.size), 0 <= node < is_seed.size
  decreases max(hops, 0)

  if hops <= 0 { return is_seed[node] }
  any from in 0..is_seed.size {
    links[from][node] and has_path(links, is_seed, from, hops - 1)
  }
}

pub spec fn is_reachable(links: [List<Bool>], is_seed: [Bool], node: Int) -> Bool {
  require is_square(links, is_seed.size), 0 <= node < is_seed.size

  any hops: Hops { has_path(links, is_seed, node, hops.count) }
}

// A flag for each node, which is set if it's a seed or the links lead to it from one.
pub fn reached(links: [List<Bool>], is_seed: [Bool]) -> List<Bool> {
  require links.size == is_seed.size, every row in links { row.size == is_seed.size }
  claim result.size == is_seed.size
  claim every node in 0..is_seed.size { result[node] == is_reachable(links, is_seed, node) }

  size = is_seed.size
  var is_found = copy is_seed, is_followed = List.filled(size, false)

  while next_to_follow(is_found, is_followed) is some(from) {
    // Nothing is made up: there's a path to each node that has been found.
    invariant every node in 0..size {
      if is_found[node] { is_reachable(links, is_seed, node) }
    }

    // Nothing is missed: once every node found has been followed, no link leads to a new one.
    invariant every node in 0..size {
      every to in 0..size {
        if is_followed[node] and links[node][to] { is_found[to] }
      }
    }

    proof paths_extend(links, is_seed, from)
    is_found = List.filled_by(size, to => is_found[to] or links[from][to])
    is_followed[from] = true
  }

  prove every node in 0..size {
    every hops: Hops {
      if has_path(links, is_seed, node, hops.count) { is_found[node] }
    }
  } by {
    paths_stay_inside(links, is_seed, is_found, hops.count)
  }

  is_found
}

fn next_to_follow(is_found: [Bool], is_followed: [Bool]) -> Size? {
  require is_found.size == is_followed.size
  claim match result {
    some(node) => node < is_found.size and is_found[node]
    none => every node in 0..is_found.size { is_followed[node] or not is_found[node] }
  }

  for node, found in is_found {
    if found and not is_followed[node] { return node }
  }

  none
}

proof fn paths_extend(links: [List<Bool>], is_seed: [Bool], from: Int) {
  require is_square(links, is_seed.size), 0 <= from < is_seed.size
  claim every hops: Hops {
    every to in 0..is_seed.size {
      if has_path(links, is_seed, from, hops.count) and links[from][to] {
        is_reachable(links, is_seed, to)
      }
    }
  } by {
    spec longer = Hops { count: max(hops.count, 0) + 1 }
    prove has_path(links, is_seed, to, longer.count)
  }
}

// No path leaves a set that has the seeds, and all that its own nodes link to.
proof fn paths_stay_inside(links: [List<Bool>], is_seed: [Bool], is_inside: [Bool], hops: Int) {
  require is_square(links, is_seed.size), is_inside.size == is_seed.size
  require every node in 0..is_seed.size {
    if is_seed[node] { is_inside[node] }
  }

  require every from in 0..is_seed.size {
    every to in 0..is_seed.size {
      if is_inside[from] and links[from][to] { is_inside[to] }
    }
  }

  claim every node in 0..is_seed.size {
    if has_path(links, is_seed, node, hops) { is_inside[node] }
  }

  decreases max(hops, 0)

  if hops > 0 { paths_stay_inside(links, is_seed, is_inside, hops - 1) }
}

test "a search follows links one way, and goes round a loop once" {
  links: List<List<Bool>> = [[false, true, false], [true, false, false], [false, true, false]]
  expect reached(links, [true, false, false]) == [true, true, false]
  expect reached(links, [false, false, true]) == [true, true, true]
  expect reached(links, [false, false, false]) == [false, false, false]
}
