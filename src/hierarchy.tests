import ./dissection { CutKind }
import ./layouts { cut_town }
import ./towns { Town }

pub fn hierarchy_of<T: Time>(town: Town, leaf_size: Size, kind: CutKind) -> Hierarchy<T> {
  Hierarchy<T>.new(cut_town(town, kind, leaf_size), town.conditions())
}
