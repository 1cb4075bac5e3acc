// The loops that a model's triggers make, in the form that feedback.stet judges them.

import ./margin { link_factor }

// Kinds are numbered from 0, and a strength isn't negative. Retries can make it infinite.
internal data Link { parent: Size, child: Size, strength: F64 }

// Kinds that all lead to each other, numbered afresh, and the links between them.
internal type Loop { internal readonly size: Size, internal readonly links: List<Link> }
  claim every link in @links { link.parent < @size and link.child < @size }

// The links that have any strength within one group, each made stronger by the margin.
internal fn Loop.within(group: [Size], links_by_parent: Map<Size, List<Link>>) -> Loop {
  claim result.size == group.size

  var numbers = Map<Size, Size>()
  for number, kind in group {
    invariant numbers.all((_, it) => it < group.size)

    numbers[kind] = number
  }

  var links = List<Link>()
  for parent, kind in group {
    for link in links_by_parent.get(kind) else continue {
      if link.strength > 0.0 and numbers.get(link.child) is some(child) {
        links.push(Link { parent, child, strength: link.strength * link_factor })
      }
    }
  }

  Loop { size: group.size, links }
}
