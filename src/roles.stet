// Each account has one role, which is saved as its rank (`user.role`). A higher rank doesn't
// include a lower one's work, so `Role.may` lists what each can do.

pub type Role = viewer | estimator | executive | admin

// The gap is for roles that are added later, since a saved rank can't change its meaning.
pub table Role.rank(self) -> Int {
  :viewer    => 0
  :estimator => 1
  :executive => 2
  :admin     => 5
}

pub fn with_rank(rank: Int) -> Role {
  claim (result is :viewer) == (rank < 1)
  claim (result is :estimator) == (rank == 1)
  claim (result is :executive) == (2 <= rank < 5)

  match rank {
    1 => :estimator
    2..=4 => :executive
    else => if rank >= 5 { :admin } else { :viewer }
  }
}

pub type Action = see_unsigned | estimate | comment | sign | manage

pub table Role.may(self, action: Action) -> Bool {
  :viewer              | _                         => false
  _                    | :see_unsigned or :comment => true
  :estimator or :admin | :estimate                 => true
  :executive           | :sign                     => true
  :admin               | :manage                   => true
  _                    | _                         => false
}

// Only an executive signs, and nobody who can sign a price can also set it.
claim every role: Role { role.may(:sign) == (role is :executive) }
claim every role: Role { role.may(:estimate) == (role is :estimator | :admin) }
claim every role: Role { not (role.may(:sign) and role.may(:estimate)) }
