type Small = Int where 0 <= it < 24
type Step = add(Small, Small) | remove(Small)

// Returns the tree's true height, having checked that every node in it is balanced.
fn balanced_height(tree: Tree) -> Int {
  :node(node) = tree else return 0
  (left, right) = (balanced_height(node.left), balanced_height(node.right))
  expect (left - right).abs() <= 1
  max(left, right) + 1
}

test "it finds what a search of a list finds, and stays balanced" (steps: List<Step>, turns: u64) {
  var tree = RequestTree(), list = List<Request>()
  for id, step in steps {
    match step {
      :add(start, extra) => {
        added = Request {
          id: RequestId(id),
          kind: :write,
          range: Range(start, start + extra / 4 + 1),
        }

        tree.add(added)
        list.push(added)
      }
      :remove(pick) => if not list.is_empty() { tree.remove(list.remove(pick % list.size)) }
    }

    _ = balanced_height(tree.root)
    for at, asking in list {
      latest = list[..at].last_where(other => other.range.overlaps(asking.range))
      expect tree.latest_overlap(asking) == latest?.id
      if tree.any_overlap(asking, turns) is some(found) {
        expect list[..at].any(other => other.id == found and other.range.overlaps(asking.range))
      } else {
        expect latest is none
      }
    }
  }
}

test "a large tree stays balanced, in whatever order positions come and go" {
  stride = each(0, 1, 999, 617)
  requests = List.filled_by(1000, id => {
    start = id * stride % 1000
    Request { id: RequestId(id), kind: :read, range: Range { start, end: start + 1 } }
  })

  var tree = RequestTree()
  for added in requests { tree.add(added) }
  for at, removed in requests {
    if at % 50 == 0 { expect balanced_height(tree.root) <= 14 }
    tree.remove(removed)
  }

  expect tree.root is :empty
}
