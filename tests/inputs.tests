// The items and rules that the models are tried on, and how they're drawn at random.
import random

pub type Label = Int where 0 <= it <= 3
pub type Small = Int where 0 <= it <= 3
pub type Limit = Int where 0 <= it <= 12

pub data Item { label: Label, length: Small, is_protected: Bool }

pub type Preference = longer | earlier | later | nearest_label
pub type Permission = anyone | higher_label | longer_run | arbitrary | all_but_next_label

pub data Own {
  minimum: Limit? = none,
  bridge_under: Limit? = none,
  firm_length: Limit? = none,
  support: Limit = 0,
}

pub data Rules {
  minimum: Limit,
  bridge_under: Limit?,
  preference: Preference,
  permission: Permission,
  own: [Own?; 4] = [none; 4],  // By label.
}

const each_length: List<Small> = [0, 1, 2, 3]

// Each length is drawn from lengths, so one that's listed twice is twice as likely.
pub fn draw_items(
  edit rng: random.Rng,
  fewer_than: Int,
  protected_one_in: Int? = none,
  label_count: Int = 4,
  lengths: [Small] = each_length,
) -> List<Item> {
  List.filled_by(rng.below(fewer_than), _ => Item {
    label: rng.below(label_count),
    length: lengths[rng.below(lengths.size)],
    is_protected: protected_one_in is some(odds) and rng.below(odds) == 0,
  })
}

// No limit is larger than most.
pub fn draw_rules(edit rng: random.Rng, permission: Permission, most: Limit = 12) -> Rules {
  var rules = Rules {
    minimum: rng.below(most + 1),
    bridge_under: draw_limit(edit rng, most),
    preference: Preference.all[rng.below(Preference.all.size)],
    permission,
  }

  for edit own in rules.own { own = draw_own(edit rng, most) }
  rules
}

fn draw_own(edit rng: random.Rng, most: Limit) -> Own? {
  if rng.below(5) == 0 { return none }
  Own {
    minimum: draw_limit(edit rng, most),
    bridge_under: draw_limit(edit rng, most),
    firm_length: draw_limit(edit rng, most),
    support: draw_limit(edit rng, most) else 0,
  }
}

fn draw_limit(edit rng: random.Rng, most: Limit) -> Limit? {
  if rng.below(3) == 0 { none } else { rng.below(most + 1) }
}
