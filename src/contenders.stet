// Writing a find again makes far more recipes than are worth keeping, or checking against the
// words.
import ./find { Find }

// Each one fits its words. None is dropped unless another is as good.
pub type Contenders { pub readonly finds: List<Find> = [] }

pub fn Contenders.new() -> Contenders { Contenders {} }

// One of the finds is as cheap as the recipe, has as few temporaries, and is plain if that is.
pub spec fn is_covered(recipe: Find, finds: [Find]) -> Bool {
  any find in finds {
    find.cost <= recipe.cost
      and find.temporaries <= recipe.temporaries
      and if find.is_fused { recipe.is_fused }
  }
}

// A tie goes to the earlier find.
pub fn Contenders.add(edit self, find: Find) {
  claim is_covered(find, @finds) or not find.fits_words()
  claim every earlier in old @finds { is_covered(earlier, @finds) }
  claim every kept in @finds {
    identical(kept, find) or any earlier in old @finds { identical(kept, earlier) }
  }

  if @finds.any(kept => kept.is_as_good_as(find)) or not find.fits_words() { return }
  @finds.retain(kept => not find.is_as_good_as(kept))
  @finds.push(find)
}

pub fn Contenders.add_all(edit self, finds: [Find]) {
  claim every earlier in old @finds { is_covered(earlier, @finds) }
  claim every kept in @finds {
    any other in old @finds + finds { identical(kept, other) }
  }

  for find in finds {
    invariant every earlier in old @finds { is_covered(earlier, @finds) }

    @add(find)
  }
}
