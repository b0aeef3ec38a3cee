// Writing a find again makes far more recipes than are worth keeping, or checking against the
// words.
import ./draft { Find }

// Each one fits its words. None is dropped unless another is as good.
pub type Contenders { pub readonly finds: List<Find> = [] }

pub fn Contenders.new() -> Contenders { Contenders {} }

// If the recipe fits, one of the finds is as good.
pub spec fn is_covered(recipe: Find, finds: [Find]) -> Bool {
  if recipe.fits() {
    any find in finds { find.is_as_good_as(recipe) }
  }
}

// A tie goes to the earlier find.
pub fn Contenders.add(edit self, find: Find) {
  claim is_covered(find, @finds)
  claim every earlier in old @finds {
    any kept in @finds { kept.is_as_good_as(earlier) }
  }

  claim every kept in @finds { identical(kept, find) or (old @finds).has(kept) }

  if @finds.any(kept => kept.is_as_good_as(find)) or not find.fits() { return }
  @finds.retain(kept => not find.is_as_good_as(kept))
  @finds.push(find)
}
