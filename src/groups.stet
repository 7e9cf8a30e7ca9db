// Counts matching faces together.

import ./catalog { Catalog }
import ./faces { Face }
import ./shapes { fits, matches }

// One shape to cut, and the positions of the faces that it fits. The shape is the first of them.
pub data Group { shape: Face, faces: List<Size> }

pub fn Group.count(self) -> Int { @faces.size }

// The groups are in the order of their first faces. A face is compared with a group's shape and not
// with its other faces, so that small differences can't add up.
pub fn group_faces(faces: [Face], tolerance: F64, can_flip: Bool) -> List<Group> {
  claim holds_each_once(result, faces.size)
  claim shapes_fit(result, faces, tolerance, can_flip)

  catalog = Catalog(faces, tolerance)
  var groups = List<Group>(), is_grouped = List.filled(faces.size, false)
  for first, shape in faces {
    invariant every done in 0..first { is_grouped[done] }
    invariant every position: Int {
      times_listed(position, groups) == if is_grouped.get(position) == true { 1 } else { 0 }
    }

    invariant shapes_fit(groups, faces, tolerance, can_flip)

    if is_grouped[first] { continue }
    is_grouped[first] = true

    var members: List<Size> = [first]
    for other in catalog.similar_to(shape) {
      invariant every done in 0..=first { is_grouped[done] }
      invariant every position: Int {
        times_listed(position, groups) + members.count(member => member == position)
          == if is_grouped.get(position) == true { 1 } else { 0 }
      }

      if not is_grouped[other] and fits(shape, faces[other], tolerance, can_flip) {
        is_grouped[other] = true
        members.push(other)
      }
    }

    groups.push(Group { shape, faces: members })
  }

  groups
}

// Each of the first `count` faces is listed exactly once, and nothing else is.
pub spec fn holds_each_once(groups: [Group], count: Int) -> Bool {
  every position: Int {
    times_listed(position, groups) == if 0 <= position < count { 1 } else { 0 }
  }
}

spec fn times_listed(position: Int, groups: [Group]) -> Int {
  groups.sum(group => group.faces.count(member => member == position))
}

// A group's shape is its first face, and fits each of the others.
pub spec fn shapes_fit(groups: [Group], faces: [Face], tolerance: F64, can_flip: Bool) -> Bool {
  every group in groups {
    group.faces.size > 0 and every at, member in group.faces {
      member < faces.size
        and if at == 0 {
          identical(group.shape, faces[member])
        } else {
          matches(group.shape, faces[member], tolerance, can_flip)
        }
    }
  }
}
