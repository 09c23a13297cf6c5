import ./command

fn held(serial: Int) -> Frozen<Held> {
  :publish(sent) = command.parse("pub a -") else panic("it's a message")
  Frozen.of(Held { serial, size: serial % 7, question: none, sent })
}

fn serials_in(backlog: Frozen<Backlog>?) -> List<Int> {
  tree = backlog else return []
  match tree.node {
    :leaf(copies) => copies.map(each => each.serial)
    :branch(left, right) => serials_in(left) + serials_in(right)
  }
}

type Gap = Int where 1 <= it <= 40
type Step = add(count: u8) | take_first(count: u8) | remove(back: u8, count: u8, gap: Gap)

test "copies come out once each and in order, unless they're removed" (steps: List<Step>) {
  var tree: Frozen<Backlog>? = none, plain = List<Int>(), last = 0
  for step in steps {
    match step {
      :add(count) => for _ in 0..count {
        last += 1
        tree = extended(tree, [held(last)])
        plain.push(last)
      }
      :take_first(count) => for _ in 0..min(Int(count), plain.size) {
        (first, rest) = split_first(tree else panic("it has lost some"))
        expect first.serial == plain.remove(0)
        tree = rest
      }
      :remove(back, count, gap) => if tree is some(whole) {
        serials = List.filled_by(Int(count), n => last - back + n * gap).sorted()
        tree = without(whole, serials)
        plain.retain(each => not serials.has(each))
      }
    }

    expect serials_in(tree) == plain and tree?.first_serial == plain.first()
    expect (tree?.count else 0) == plain.size and (tree?.size else 0) == plain.sum(n => n % 7)
  }
}

test "the tree stays shallow as copies pass through it" {
  var tree = leaf([held(0)])
  for serial in 1..20_000 {
    tree = extended(if serial < 1000 { tree } else { split_first(tree).1 }, [held(serial)])
    expect tree.height <= 10
  }
}

test "copies from several backlogs are gathered in order" {
  var index = Index(), places = List<Int>()
  for start in 0..3 {
    var tree = leaf([held(start)])
    for serial in start + 3..100 by 3 { tree = extended(tree, [held(serial)]) }
    index.add(tree, edit places)
  }

  expect serials_in(index.gather(places)) == List.filled_by(100, n => n)
}
