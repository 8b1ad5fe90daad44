// Each account has one role, which is saved as its rank (`user.role`). Everyone who joins by
// themselves starts at rank 0. An export that takes `Staff` in place of `User` is the teacher's.
pub type Role = newcomer | student | senior | teacher

// The gaps are for roles that are added later, since a saved rank can't change its meaning.
pub table Role.rank(self) -> Int {
  :newcomer => 0
  :student  => 10
  :senior   => 20
  :teacher  => 30
}

pub fn with_rank(rank: Int) -> Role {
  Role.all.filter(role => role.rank() <= rank).max_by(role => role.rank()) else :newcomer
}

// The rules and their claims all go by these ranks, so only this would notice two being swapped.
test "each role keeps the rank that it's saved as" {
  ranks = Role.all.map(role => "{role.name} {role.rank()}")
  expect ranks == ["newcomer 0", "student 10", "senior 20", "teacher 30"]
  expect Role.all.all(role => with_rank(role.rank()) == role)
}
