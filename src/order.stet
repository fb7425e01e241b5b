// An order, and what's sent about its cloth.
import json { Json }
import ./cloth { Cloth, Cm, SizeCm }
import ./names { Name, Note }
import ./palette { Colors }
import ./yarn { Yarn, is_yarn_for_own_warps }

// `length_cm` and `width_cm` are what was asked for. The cloth has what will be woven.
pub data Order {
  template: Name,
  notes: Note,
  length_cm: SizeCm,
  width_cm: SizeCm,
  placed_at: Moment,
  cloth: Cloth,
  status: Status = :open,
}

pub type Status = open | canceled

pub data ClothView {
  length_cm: Cm,
  width_cm: Cm,
  strips: Int,
  rows: Int,
  repeats: Int,
  colors: Colors,
  yarn: List<Yarn>,
}

pub ClothView is Json

pub fn ClothView.of(cloth: Cloth) -> ClothView {
  claim result.rows == cloth.plan.rows() and result.strips == cloth.strip_count
  claim result.colors == cloth.colors
  claim is_yarn_for_own_warps(result.yarn, cloth, range_list(1, cloth.strip_count + 1))

  ClothView {
    length_cm: cloth.length_cm(),
    width_cm: cloth.width_cm(),
    strips: cloth.strip_count,
    rows: cloth.plan.rows(),
    repeats: cloth.plan.repeats,
    colors: cloth.colors,
    yarn: yarn.for_cloth(cloth),
  }
}
