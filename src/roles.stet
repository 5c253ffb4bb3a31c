// Each account has one role, which is saved as its rank (`user.role`). An export that takes `Staff`
// in place of `User` refuses students.

pub table Role | title: Str {
  student      | "Student"
  teacher      | "Teacher"
  head         | "Head teacher"
}

// The gap is for roles that are added later, since a saved rank can't change its meaning.
pub table Role.rank(self) -> Int {
  :student => 0
  :teacher => 1
  :head    => 5
}

// The claims about who may do what compare ranks, as the code does. A new account has rank 0.
claim Role.student.rank() == 0 and 0 < Role.teacher.rank() < Role.head.rank()

pub fn with_rank(rank: Int) -> Role {
  Role.all.filter(role => role.rank() <= rank).max_by(role => role.rank()) else :student
}
