// A set of requests that can find an earlier one that overlaps a given request.
//
// It's an AVL tree in order of size class, and then of position. Each node sums up the ranges and
// the ids beneath it, so a search skips the subtrees that lie elsewhere, came too late, or can't
// beat what it has found.
import ./range { Range }
import ./request { Request, RequestId }

pub type RequestTree { root: Tree = :empty }
  claim is_sound(@root) and is_balanced(@root)
  claim @count() <= Size.max_items()

type Tree = empty | node(Node)
type Node { request: Request, left: Tree, right: Tree, height: Int, summary: Summary }
type Summary { span: Range, oldest: RequestId, newest: RequestId }

pub fn RequestTree.new() -> RequestTree {
  claim every request: Request { not result.has(request) }
  claim result.count() == 0

  RequestTree {}
}

pub fn RequestTree.add(edit self, request: Request) {
  proved require every other: Request { not (@has(other) and other.id == request.id) }
  proved require @count() < Size.max_items()
  claim every other: Request { @has(other) == (other == request or (old self).has(other)) }
  claim @count() == (old self).count() + 1
  claim never panics except ["deep recursion"]

  proof is_shallow(@root)
  insert(edit @root, request)
}

pub fn RequestTree.remove(edit self, request: Request) {
  claim every other: Request { @has(other) == (other != request and (old self).has(other)) }
  claim if (old self).has(request) { @count() == (old self).count() - 1 }
  claim never panics except ["deep recursion"]

  proof is_shallow(@root)
  delete(edit @root, request)
}

// Returns the highest id among the requests that came before this one and overlap it.
pub fn RequestTree.latest_overlap(self, request: Request) -> RequestId? {
  claim every other: Request {
    if @has(other) and is_earlier_overlap(other, request) { result is some(id) and other.id <= id }
  }

  claim if result is some(id) {
    any other: Request {
      @has(other) and is_earlier_overlap(other, request) and other.id == id
    }
  }

  search(@root, request, none)
}

// Returns the id of any request that came before this one and overlaps it. The bits of `turns` say
// which side to try first at each level, so random bits spread the answers over all that match.
pub fn RequestTree.any_overlap(self, request: Request, turns: u64) -> RequestId? {
  claim if result is some(id) {
    any other: Request {
      @has(other) and is_earlier_overlap(other, request) and other.id == id
    }
  } else {
    every other: Request { not (@has(other) and is_earlier_overlap(other, request)) }
  }

  first_match(@root, request, turns)
}

fn first_match(tree: Tree, request: Request, turns: u64) -> RequestId? {
  proved require is_sound(tree)
  claim if result is some(id) {
    any other: Request {
      holds(tree, other) and is_earlier_overlap(other, request) and other.id == id
    }
  } else {
    every other: Request {
      not (holds(tree, other) and is_earlier_overlap(other, request))
    }
  }

  :node(node) = tree else return none
  if not node.summary.may_overlap_earlier(request) { return none }

  own: RequestId? = if is_earlier_overlap(node.request, request) { node.request.id } else { none }
  rest = turns.rotate_right(1)
  if turns % 2 == 0 {
    first_match(node.left, request, rest) else own else first_match(node.right, request, rest)
  } else {
    first_match(node.right, request, rest) else own else first_match(node.left, request, rest)
  }
}

fn search(tree: Tree, request: Request, best: RequestId?) -> RequestId? {
  proved require is_sound(tree)
  claim if best is some(before) { result is some(id) and before <= id }
  claim every other: Request {
    if holds(tree, other) and is_earlier_overlap(other, request) {
      result is some(id) and other.id <= id
    }
  }

  claim result == best or any other: Request {
    holds(tree, other) and is_earlier_overlap(other, request) and result == other.id
  }

  :node(node) = tree else return best
  newest = node.summary.newest
  if not node.summary.may_overlap_earlier(request) or not beats(newest, best) { return best }

  var found = best
  if is_earlier_overlap(node.request, request) and beats(node.request.id, found) {
    found = node.request.id
  }

  // The side with the newest request goes first, since a match there rules out the most.
  if node.left is :node(left) and left.summary.newest == newest {
    search(node.right, request, search(node.left, request, found))
  } else {
    search(node.left, request, search(node.right, request, found))
  }
}

fn beats(id: RequestId, best: RequestId?) -> Bool { not (best is some(known) and known >= id) }

pub fn is_earlier_overlap(other: Request, request: Request) -> Bool {
  other.id < request.id and other.range.overlaps(request.range)
}

fn precedes(a: Request, b: Request) -> Bool {
  (size_class(a.range), a.range.start, a.id) < (size_class(b.range), b.range.start, b.id)
}

// Sizes in one class are within a factor of 4. If wide ranges lay among narrow ones, they'd stretch
// the span of every subtree, and a search could skip none.
fn size_class(range: Range) -> Int { range.size().bit_width() / 2 }

fn insert(edit tree: Tree, request: Request) {
  proved require is_sound(tree)
  proved require every other: Request { not (holds(tree, other) and other.id == request.id) }
  proved require is_balanced(tree) and height(tree) <= max_height
  claim is_sound(tree) and is_balanced(tree)
  claim count(tree) == count(old tree) + 1 and 0 <= height(tree) - height(old tree) <= 1
  claim never panics except ["deep recursion"]
  claim every other: Request {
    holds(tree, other) == (other == request or holds(old tree, other))
  }

  if edit tree is :node(node) {
    if precedes(request, node.request) {
      insert(edit node.left, request)
    } else {
      insert(edit node.right, request)
    }

    rebalance(edit node)
  } else {
    tree =
      :node(Node { request, left: :empty, right: :empty, height: 1, summary: summary_of(request) })
  }
}

fn delete(edit tree: Tree, request: Request) {
  proved require is_sound(tree)
  proved require is_balanced(tree) and height(tree) <= max_height
  claim is_sound(tree) and is_balanced(tree)
  claim count(tree) == count(old tree) - Int(holds(old tree, request))
  claim 0 <= height(old tree) - height(tree) <= 1
  claim never panics except ["deep recursion"]
  claim every other: Request {
    holds(tree, other) == (other != request and holds(old tree, other))
  }

  :node(node) = edit tree else return
  if precedes(request, node.request) {
    delete(edit node.left, request)
  } else if request != node.request {
    delete(edit node.right, request)
  } else if pop_first(edit node.right) is some(next) {
    node.request = next
  } else {
    tree = replace(edit node.left, :empty)
    return
  }

  rebalance(edit node)
}

fn pop_first(edit tree: Tree) -> Request? {
  proved require is_sound(tree)
  proved require is_balanced(tree) and height(tree) <= max_height
  claim is_sound(tree) and is_balanced(tree) and (result is none) == (old tree is :empty)
  claim count(tree) == count(old tree) - Int(result is not none)
  claim 0 <= height(old tree) - height(tree) <= 1
  claim never panics except ["deep recursion"]
  claim every other: Request {
    holds(old tree, other) == (result == other or holds(tree, other))
  }

  claim every other: Request {
    if holds(tree, other) { result is some(first) and precedes(first, other) }
  }

  :node(node) = edit tree else return none
  if pop_first(edit node.left) is some(first) {
    rebalance(edit node)
    return first
  }

  own = node.request
  tree = replace(edit node.right, :empty)
  own
}

// Mends a node after one of its subtrees has changed.
fn rebalance(edit node: Node) {
  proved require is_ordered(node) and is_balanced(node.left) and is_balanced(node.right)
  proved require taller_side(node) <= max_height + 1 and imbalance(node) <= 2
  claim is_ordered(node) and is_summed_up(node) and is_balanced_at(node)
  claim node_count(node) == node_count(old node)
  claim node.height == taller_side(old node) + 1
    or (imbalance(old node) == 2 and node.height == taller_side(old node))
  claim never panics
  claim every other: Request { node_holds(node, other) == node_holds(old node, other) }

  if lean(node) < -1 {
    if edit node.left is :node(left) and lean(left) > 0 { rotate_left(edit left) }
    rotate_right(edit node)
  } else if lean(node) > 1 {
    if edit node.right is :node(right) and lean(right) < 0 { rotate_right(edit right) }
    rotate_left(edit node)
  } else {
    refresh(edit node)
  }
}

fn rotate_left(edit node: Node) {
  proved require is_ordered(node)
  claim is_ordered(node) and is_summed_up(node)
  claim every other: Request { node_holds(node, other) == node_holds(old node, other) }

  :node(child) = replace(edit node.right, :empty) else panic("the taller side isn't empty")
  var lowered = replace(edit node, child)
  swap(edit lowered.right, edit node.left)
  refresh(edit lowered)
  node.left = :node(lowered)
  refresh(edit node)
}

fn rotate_right(edit node: Node) {
  proved require is_ordered(node)
  claim is_ordered(node) and is_summed_up(node)
  claim every other: Request { node_holds(node, other) == node_holds(old node, other) }

  :node(child) = replace(edit node.left, :empty) else panic("the taller side isn't empty")
  var lowered = replace(edit node, child)
  swap(edit lowered.left, edit node.right)
  refresh(edit lowered)
  node.right = :node(lowered)
  refresh(edit node)
}

fn refresh(edit node: Node) {
  node.height = max(height(node.left), height(node.right)) + 1
  node.summary = summary_of(node.request).including(node.left).including(node.right)
}

fn height(tree: Tree) -> Int {
  if tree is :node(node) { node.height } else { 0 }
}

// How much taller the right side is than the left.
fn lean(node: Node) -> Int { height(node.right) - height(node.left) }

fn summary_of(request: Request) -> Summary {
  Summary { span: request.range, oldest: request.id, newest: request.id }
}

fn Summary.may_overlap_earlier(self, request: Request) -> Bool {
  @oldest < request.id and @span.overlaps(request.range)
}

fn Summary.including(self, tree: Tree) -> Summary {
  :node(node) = tree else return self
  Summary {
    span: @span.span(node.summary.span),
    oldest: min(@oldest, node.summary.oldest),
    newest: max(@newest, node.summary.newest),
  }
}

pub spec fn RequestTree.has(self, request: Request) -> Bool { holds(@root, request) }

spec fn holds(tree: Tree, request: Request) -> Bool {
  tree is :node(node) and node_holds(node, request)
}

spec fn node_holds(node: Node, request: Request) -> Bool {
  node.request == request or holds(node.left, request) or holds(node.right, request)
}

spec fn is_sound(tree: Tree) -> Bool {
  if tree is :node(node) { is_ordered(node) and is_summed_up(node) } else { true }
}

// The node's subtrees are sound, and each is on its proper side.
spec fn is_ordered(node: Node) -> Bool {
  is_sound(node.left)
    and is_sound(node.right)
    and (every other: Request {
      if holds(node.left, other) { precedes(other, node.request) }
    })
    and (every other: Request {
      if holds(node.right, other) { precedes(node.request, other) }
    })
}

spec fn is_summed_up(node: Node) -> Bool {
  every other: Request {
    if node_holds(node, other) {
      node.summary.span.contains(other.range)
        and node.summary.oldest <= other.id <= node.summary.newest
    }
  }
}

pub spec fn RequestTree.count(self) -> Int { count(@root) }

spec fn count(tree: Tree) -> Int {
  claim result >= 0

  if tree is :node(node) { count(node.left) + count(node.right) + 1 } else { 0 }
}

spec fn node_count(node: Node) -> Int { count(node.left) + count(node.right) + 1 }

spec fn is_balanced(tree: Tree) -> Bool {
  claim if result { height(tree) >= 0 }

  if tree is :node(node) { is_balanced_at(node) } else { true }
}

// The node's height is its true one, and its sides' heights differ by at most 1.
spec fn is_balanced_at(node: Node) -> Bool {
  is_balanced(node.left)
    and is_balanced(node.right)
    and node.height == taller_side(node) + 1
    and imbalance(node) <= 1
}

spec fn taller_side(node: Node) -> Int { max(height(node.left), height(node.right)) }

spec fn imbalance(node: Node) -> Int { (height(node.right) - height(node.left)).abs() }

// No tree that fits in memory is taller than this, so no recursion here goes deeper.
const max_height = 96

proof fn is_shallow(tree: Tree) {
  require is_balanced(tree) and count(tree) <= Size.max_items()
  claim height(tree) <= max_height

  if height(tree) > max_height { doubles(tree, 49) }
}

// A balanced tree at least doubles in size with every two levels.
proof fn doubles(tree: Tree, times: Int) {
  require is_balanced(tree) and times >= 0 and height(tree) >= 2 * times - 1
  claim count(tree) + 1 >= 1 << times

  if times > 0 and tree is :node(node) {
    doubles(node.left, times - 1)
    doubles(node.right, times - 1)
  }
}
